#!/bin/sh
# Adds the package to new projects as README.md says, and releases them with nothing proved
# beforehand. Run it from the package's folder, after any change to src/.
#
# An importer's release proves the package's claims again, and can give up on one that `stet prove`
# passes here. That takes minutes, so the gate doesn't run this.
set -eu
package=$PWD
work=$(mktemp -d)
trap 'rm -rf "$work"' EXIT

# readme_block LANGUAGE N prints README.md's Nth block of code in that language.
readme_block() {
  awk -v start="\`\`\`$1" -v wanted="$2" '
    /^```/ { is_inside = $0 == start && ++seen == wanted; next }
    is_inside
  ' "$package/README.md"
}

# release NAME releases $work/NAME.stet, and expects it to print $work/NAME.txt.
release() (
  echo "Releasing $1"
  stet new "$work/$1" tool empty
  cd "$work/$1"
  stet add "$package" mirror/batchcode
  cp "../$1.stet" src/main.stet
  stet release --fresh -o out/caller
  out/caller > printed.txt
  diff "../$1.txt" printed.txt
)

readme_block stet 1 > "$work/first_example.stet"
# The table ends its last line, and then so does print.
{ readme_block text 1; echo; } > "$work/first_example.txt"
release first_example

{
  readme_block stet 1 | grep '^import'
  printf '\nfn main() {\n  urgent_requests()\n  publishing()\n  comparing()\n}\n'
  printf '\nfn urgent_requests() {\n%s\n}\n' "$(readme_block stet 2 | sed 's/^./  &/')"
  printf '\nfn publishing() {\n%s\n}\n' "$(readme_block stet 3 | sed 's/^./  &/')"
  printf '\nfn comparing() {\n%s\n}\n' "$(readme_block stet 4 | sed 's/^./  &/')"
} > "$work/other_examples.stet"
{ readme_block text 2; readme_block text 3; readme_block text 4; } > "$work/other_examples.txt"
release other_examples

# A call that's added to the package has to be added to this caller too.
types='Layout|Mirror|Reply|Comparison|Outcome|Waits'
calls=$(sed -En "s/^pub (inline )?fn ($types)\.([a-z_]+).*/\3/p" src/*.stet)
for call in $calls; do
  grep -q "\.$call(" slow/every_call.stet || { echo "every_call.stet lacks $call"; exit 1; }
done

sed 's|^import batchcode|import mirror/batchcode|' slow/every_call.stet > "$work/every_call.stet"
: > "$work/every_call.txt"
release every_call

echo "Each program was released, and printed what it should."
