# Sourced by the scripts that try the package from outside. It moves them to a new project that has
# added the package as README.md says, and which is removed when they end.
set -eu

package=$PWD
project=$(mktemp -d)
trap 'rm -rf "$project"' EXIT
cd "$project"

# Stops the script, with a reason and the file that shows it.
give_up() {
  echo "$1" >&2
  cat "$2" >&2
  exit 1
}

mkdir src
head -n 1 "$package/package.stet" > package.stet
stet add "$package" courts/docket > report 2>&1 || give_up "the package couldn't be added" report
