// Renders a typed description of a form as HTML controls, and decodes what a browser submits back
// into nested values.

pub module

import ./core/value

pub type Value = value.Value
