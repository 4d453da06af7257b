// When two things that people have typed count as the same, which is when their keys are equal.
import unicode

// For a person's name. Capitals and extra spaces don't count.
pub fn name_key(name: Str) -> Text { unicode.name_key(unicode.words(name).join(" ")) }

// For the description of a purchase with packs. This is its item's id, which is saved with each
// count, so a change to it would part those counts from their purchases.
pub fn item_key(description: Str) -> Text { name_key(description) }

// For something on the shopping list. Unlike in the other two, the spaces between words count.
pub fn need_key(description: Str) -> Text { unicode.name_key(description) }
