// An audience is a group of recipients who may see the same things, such as "lawyers".
import ./entries { Field }

pub type Audience = Text where is_name(it)

// An order says "everyone" to mean all audiences.
fn is_name(text: Str) -> Bool {
  text != "" and text != "everyone" and text.bytes.all(byte => byte is 'a'..='z' | '0'..='9' | '-')
}

// `written` is part or all of the field's value.
pub fn parse_audience(field: Field, written: Str) -> Audience {
  name = written.trim().lower_ascii()
  if not is_name(name) {
    fail field.mistake("an audience's name is letters, digits and hyphens, and isn't 'everyone'")
  }

  name
}

pub fn parse_audiences(field: Field, written: Str) -> List<Audience> {
  written.split(',').map(name => parse_audience(field, name))
}
