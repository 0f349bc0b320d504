// The cells' tokens, which CELL_TOKENS lists.
import json
import settings
import server/config

// The server library slows down guesses at a shorter token by answering 429 before it signs a cell
// in. That would turn a scene away without saving its number.
const min_bytes = 16

pub fn from_env() -> config.Tokens {
  cells = config.tokens_from_env("CELL_TOKENS")

  // The library only warns of a short token, and keeps just their hashes.
  listed = settings.secret("CELL_TOKENS") else panic("the library has just read it")
  if not are_long_enough(listed.expose()) {
    // This doesn't name the cell, in case its name and its token were swapped.
    fail settings.invalid("CELL_TOKENS", "each token needs at least {min_bytes} bytes")
  }

  cells
}

// The library takes name:token pairs, or a JSON object that maps each token to a name.
fn are_long_enough(listed: Str) -> Bool {
  if listed.trim_start().starts_with("\{") {
    names = json.try_decode<Map<Text, Text>>(listed) else return false
    return names.all((token, _) => token.size >= min_bytes)
  }

  listed.split(',').all(pair => pair.cut(':').1 is some(token) and token.size >= min_bytes)
}
