#!/bin/sh
# Writes programs that import the package, and sees what the compiler makes of their keys. It also
# runs the examples in README.md.
set -eu

package=$PWD
mkdir -p tmp
folder=$(mktemp -d "$package/tmp/callersXXXXXX")
trap 'rm -rf "$folder"' EXIT
cd "$folder"

fail() {
  echo "$1"
  cat main.stet log
  exit 1
}

# Writes a program with a map of $key, and with the arguments as its declarations.
write_program() {
  printf '%s\n' 'import spiral' "$@" "fn main() {
  var map = spiral.SpiralMap<$key, Int>.new()
  for n in 0..100 { map.put(make(\"{n}\"), n) }
  for n in 50..150 { map.get_or_insert(\"{n}\", n) += 1 }
  Console.print(\"{map.size} keys in {map.probes().worst} blocks\")
}" > main.stet
}

expect_refusal() {
  if stet check main.stet > log 2>&1; then fail "This should have been refused:"; fi
  grep -qF "$1" log || fail "This should have been refused with \"$1\":"
}

expect_output() {
  output=$(stet run main.stet 2> log) || fail "This should have run:"
  [ "$output" = "$1" ] || fail "This should have printed \"$1\", and not \"$output\":"
}

# Takes a declaration, the type as a line and as a map name it, how `text` becomes one, and how one
# becomes a Str.
try_key() {
  key=$3
  declarations="$1
fn make(text: Str) -> $key { $4 }"
  hash_line="$2 is spiral.Hash {
  fn hash(self, _state: u64) -> u64 { 7 }
}"
  members="  View = Str
  fn matches(self, view: Str) -> Bool { \"{self}\" == \"{make(view)}\" }
  fn from_view(text: Str) -> Self { $4 }"

  # Its Hash can't be applied to a Str, so a lookup would go by another hash.
  write_program "$declarations" "$hash_line" "$2 is spiral.MapKey {" "$members" "}"
  expect_refusal 'has nothing for'

  key_line="$2 is spiral.MapKey {
$members
  fn as_view(self) -> Str { $5 }
  fn hash_view(_view: Str, _state: u64) -> u64 { 8 }
}"
  write_program "$declarations" "$hash_line" "$key_line"
  expect_refusal 'has two hashes'

  # With one hash, every call goes by it, so the keys fill one chain.
  write_program "$declarations" "$key_line"
  expect_output '150 keys in 14 blocks'
}

try_key 'data Name { text: Text }' Name Name 'Name { text }' '@text'
try_key 'type Name = nobody | named(Text)' Name Name ':named(text)' \
  'if self is :named(text) { text[..] } else { "" }'
try_key 'type Name = distinct Text' Name Name 'Name(text)' 'Str(self)'
try_key 'type Name = Text where it.size < 9' Name Name 'text' 'self'
try_key 'type Name<T> = distinct Text' 'Name<T>' 'Name<Int>' 'Name(text)' 'Str(self)'

# Prints README.md's nth block in a language.
readme_block() {
  awk -v fence="\`\`\`$1" -v n="$2" '
    /^```/ { is_wanted = ($0 == fence && ++seen == n); next }
    is_wanted' "$package/README.md"
}

# Each example has to print the text that's shown after it.
examples=$(grep -c '^```stet$' "$package/README.md")
for n in $(seq "$examples"); do
  readme_block stet "$n" | sed 's,you/spiral,spiral,' > main.stet
  expect_output "$(readme_block text "$n")"
done
