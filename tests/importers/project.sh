# The scripts in test/ source this, to work in an empty folder outside the package. The demo and the
# other tests are inside it, where nothing needs a grant or trust.

package=$PWD
importers=$package/tests/importers
scratch=$(mktemp -d)
trap 'rm -rf "$scratch"' EXIT
mkdir "$scratch/project"
cd "$scratch/project"

# Starts a program that has the package, and grants it tasks alone.
new_project() {
  stet new . tool empty > /dev/null
  stet add "$package" local/noise > "$scratch/added" || { cat "$scratch/added"; exit 1; }
  echo '  may use tasks' >> package.stet
}

# Builds src/main.stet, and expects it to print what the given file holds, and end.
expect_output() {
  stet build
  timeout 60 tmp/main > "$scratch/printed"
  diff "$1" "$scratch/printed"
}
