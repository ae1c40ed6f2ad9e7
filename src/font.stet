// A font, as it's saved.

pub type FontName = Text
  where not it.is_blank() and it.char_count() <= 60, "Enter a name of up to 60 characters."

pub type Description = Text where it.char_count() <= 300, "Keep this to 300 characters."

pub data FontDetails { name: FontName, description: Description = "" }

pub data Font { details: FontDetails }
