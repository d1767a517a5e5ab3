# Helpers for the scripts that prove programs which import the package. Source this file from the
# project's top.
#
# An importer proves again the parts of the package that it relies on, by stricter rules, so its
# proof can fail even though the package's own passes. Which parts those are depends on all that's
# in its program. So the scripts copy the modules in this folder into projects of their own.
# Their names end in .txt so that stet doesn't take them for part of the package.
package=$(pwd)
folder=$(mktemp -d)
trap 'rm -rf "$folder"' EXIT

stet new "$folder/empty" tool empty
cd "$folder/empty"
stet add "$package" local/more_like_these
rm -f src/main.tests

# Moves to a new project with this title, whose main.stet is the standard input.
new_project() {
  echo "== $1"
  cd "$(mktemp -d "$folder/project_XXXXXX")"
  cp -R "$folder/empty/." .
  cat > src/main.stet
}

# Moves to a new project that has these modules of importers/, such as query/promises. Its
# main.stet imports them to make them one program, so stet warns that those imports are unused.
project_of() {
  new_project "$*" <<END
$(for module in "$@"; do echo "import ./$module"; done)

fn main() {}
END
  for module in "$@"; do
    mkdir -p "src/$(dirname "$module")"
    cp "$package/importers/$module.stet.txt" "src/$module.stet"
  done
}

# Prints the names of the modules in these folders of importers/.
modules_in() {
  for topic in "$@"; do
    ls "$package/importers/$topic" | sed "s|^|$topic/|; s|\.stet\.txt$||"
  done
}

# Prints README's nth block in a language, as in `readme_block text 2`.
readme_block() {
  awk -v fence="\`\`\`$1" -v n="$2" '
    $0 == fence && ++seen == n { inside = 1; next }
    inside && /^```/ { exit }
    inside { print }' "$package/README.md"
}

# Moves to a new project that has README's nth example, with a claim that its main never panics.
project_of_example() {
  new_project "README's example $1" <<END
$(readme_block stet "$1" | awk '{ print } /^fn main/ { print "  claim never panics\n" }')
END
  grep -q 'claim never panics' src/main.stet
}

# Fails unless a module's one claim is shown to be false. A quick search may not find an input that
# breaks it.
expect_refusal() {
  project_of "$1"
  line=$(grep -n '^  claim' "src/$1.stet" | cut -d : -f 1)
  status=0
  stet prove --thorough > report.txt 2>&1 || status=$?
  [ "$status" = 3 ] && grep -q "^src/$1.stet:$line: this claim is false" report.txt || {
    cat report.txt
    exit 1
  }
  echo "That claim is refused, as it should be."
}
