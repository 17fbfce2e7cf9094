import system

fn matches(pattern: Str, path: Str) -> Bool {
  (Pattern.read(pattern) else panic("the pattern is empty")).matches(path)
}

test matches {
  "live", "2020/live"          => true
  "live", "2020/alive"         => false
  "live", "2020/Live"          => false
  "*.lock", "a/.lock"          => true
  "*.lock", "a.lock.txt"       => false
  "a*b", "a/b"                 => false
  "/live", "live"              => true
  "live/", "2020/live"         => false
  "//202?/live//", "2020/live" => true
  "202?/live", "old/2021/live" => false
  "/a?b", "a/b"                => false
  "**/x", "a/b/x"              => false
  "/", "a"                     => false
  "?", "é"                     => true
  "*??", "€"                   => false
  "[ab]", "a"                  => false
  `[ab]{c,d}\`, `[ab]{c,d}\`   => true
  `\*`, `\x`                   => true
  `\*`, "*"                    => false
}

expect Pattern.read("") is none
expect matches("a?b", system.decode_file_name(['a', 0xff, 'b']))
expect not matches("{"*a".repeat(50)}*b", "a".repeat(255))

// What README.md says a pattern matches, worked out a character at a time.
fn model_matches(pattern: [Char], path: [Char]) -> Bool {
  first = pattern.first() else return path.is_empty()
  is_in_name = not path.is_empty() and path[0] != '/'
  match first {
    '*' => model_matches(pattern[1..], path) or (is_in_name and model_matches(pattern, path[1..]))
    '?' => is_in_name and model_matches(pattern[1..], path[1..])
    else => path.first() == first and model_matches(pattern[1..], path[1..])
  }
}

fn texts_up_to(size: Int, letters: Str) -> List<Text> {
  if size == 0 { return [] }
  shorter = texts_up_to(size - 1, letters) + [""]
  shorter.flat_map(start => letters.char_list().map(letter => "{start}{letter}"))
}

test "every short pattern matches just what the model does" {
  paths = texts_up_to(3, `€.\/`).filter(path => path.split('/').all(name => name != ""))
  for pattern in texts_up_to(4, `€*?\/`) {
    for path in paths {
      whole = if pattern.has('/') { path[..] } else { path.split('/').last() else "" }
      expected = model_matches(pattern.trim_chars("/").char_list(), whole.char_list())
      expect (pattern, path, matches(pattern, path)) == (pattern, path, expected)
    }
  }
}
