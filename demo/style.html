<style>
  body { font: 1rem/1.5 system-ui, sans-serif; max-width: 36rem; margin: 2rem auto; }
  .webform-field, .webform-row { margin-block: 1rem; }
  .webform-field > label:first-child { display: block; }
  .webform-hint, .webform-error p { margin: 0; }
  .webform-hint { color: #555; }
  .webform-error { color: #b00020; font-weight: bold; }
  .webform-summary { border: 3px solid #b00020; padding-inline: 1rem; }
</style>
