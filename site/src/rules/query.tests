// What these words then find is tested in search.tests.

fn spaced(query: Str) -> Text { words_of(query).join(" | ") }

test spaced {
  "(drag)…[weight]"        => "drag | weight"
  "<drag> > weight"        => "drag | > | weight"
  "v<5 or v>8"             => "v | < | 5 | or | v | > | 8"
  "air-resistance—drag"    => "air | resistance | drag"
  "сила-тока"              => "сила | тока"
  "v−u 100-20 a - b"       => "v-u | 100 | - | 20 | a | - | b"
  "10^-5 10^–5 10^ –5"     => "10^-5 | 10^-5 | 10^ | 5"
  "m/s 6/2"                => "m/s | 6 | / | 2"
  "“isn’t” 'so', 1.5kg."   => "isn't | so | 1.5 | kg"
  "5 × 10 ^ -3 5 × (10^3)" => "0.005 | 5 | * | 10^3"
  "480,240 480 240"        => "480240 | 480 | 240"
}
