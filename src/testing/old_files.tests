// Books that the game wrote before it kept each note's guise, byte for byte.
import codec

// All of case 3 was declined, and then Kettle was named for all of case 1.
pub const finished = """
  V2hvIFdyb3RlIFRoaXMgTm90ZSBjYXNlYm9vawphpq38gmZpq+0QZAOEbC3vO1zs6P1RVGhlIEdvbGRlbiBUcm93ZWxgqARk
  HAiB1ov842DAZtbA0FlnwN8/wMg3wPT/wJdTwKscwO54wEI8YMBm1sDQWWfA3z/AOLTAyDfAAAnA7njATXrAQjxgwNW7wNBZ
  ZMCBJcD0/8BNesBCPGDAZtbA0FlmwDi0wMg3wPZqwPT/wAAJwE16YMBm1sDQWWbAyDfA9mrA9P/Al1PAAAnA7nhgwGbWwNBZ
  aMDfP8A4tMD2asD0/8CXU8CrHMAACcBNemDA1bvA0FlnwN8/wDi0wIElwKscwO54wE16wEI8YMBm1sDQWWfA3z/AOLTAgSXA
  9mrAl1PA7njAQjwIAYRsLe87XOzo/VFUaGUgR29sZGVuIFRyb3dlbGCoBGQcCIHWi/zjYMBUaMHfMAJmwDi0wMg3wPT/wKsc
  wAAJwO54YMBUaMHfMAJmwN8/wIElwJdTwKscwAAJwEI8YMBUaMHfMAJowN8/wDi0wMg3wPZqwPT/wJdTwO54wEI8YMBUaMHf
  MAJlwN8/wIElwMg3wO54wE16YMBUaMHfMAJmwN8/wDi0wIElwPZqwJdTwKscYMBUaMHfMAJowIElwMg3wPZqwPT/wJdTwAAJ
  wE16wEI8YMBUaMHfMAJnwN8/wIElwMg3wPT/wAAJwE16wEI8YMBUaMHfMAJmwN8/wDi0wJdTwAAJwO54wEI8EA==
  """

// Case 2 has three rows on its first sheet, and case 12 has four verdicts and a row on its fifth.
pub const unfinished = """
  V2hvIFdyb3RlIFRoaXMgTm90ZSBjYXNlYm9vawrphmC3gmZpq+0KZAKEbC3vO1zs6P1PVGhlIFJlZ2F0dGEgQ3VwY8DfP8A4
  tMCXU2ADDIRsLe87XOzo/U9UaGUgUGFzdGUgVGlhcmFhwEI8pARkHAiB1ov842HA9P/A1bvA0FlmwN8/wDi0wMg3wPT/wJdT
  wEI8YcCXU8DR6cHfMABlwN8/wDi0wIElwJdTwKscYMBUaMHfMAJlwMg3wPT/wKscwO54wE16YMBUaMHfMABlwMg3wPZqwPT/
  wJdTwO54Cg==
  """

pub fn old_file(base64: Str) -> List<u8> { codec.from_base64(base64) else panic("it isn't base64") }
