// What a field asks of its value beyond its kind. Only a check enforces these.

// A rule whose `message` is blank gets one from the form's Wording.
pub data FieldRules { required: Required? = none }

pub data Required { message: Text }

pub fn FieldRules.is_empty(self) -> Bool { @required is none }
