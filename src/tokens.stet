// The clients' tokens, which are read from the environment at startup.
import json
import settings
import server/config

// No two producer tokens have the same name. Message numbers belong to the name, so one's message
// would be taken for a repeat of the other's.
pub type Tokens { pub readonly producers: config.Tokens, pub readonly records: config.Tokens }

pub fn Tokens.from_env() -> Tokens {
  producers = config.tokens_from_env("PRODUCER_TOKENS")
  list = settings.secret("PRODUCER_TOKENS") else panic("it has just been read")
  counts = count_by_name(list.expose())
  for name in producers.names() {
    if counts[name] > 1 {
      fail config.invalid("PRODUCER_TOKENS", "more than one token has the name {name}")
    }
  }

  Tokens { producers, records: config.tokens_from_env("RECORDS_TOKENS") }
}

// `config.Tokens` doesn't say how many tokens a name has. A list that it accepts is either
// `name:token` pairs, or a JSON object from token to name.
fn count_by_name(list: Str) -> Map<Text, Int> {
  var counts = Map<Text, Int>()
  if json.try_decode<Map<Text, Text>>(list) is some(names) {
    for _, name in names { counts.increment(name) }
  } else {
    for pair in list.split(',') { counts.increment(pair.cut(':').0) }
  }

  counts
}
