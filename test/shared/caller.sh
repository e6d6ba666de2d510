# What the scripts share to try the package from a caller's side. They source it from the project's
# top, and it removes their scratch folder when they end.

package=$PWD
scratch=$(mktemp -d)
trap 'rm -rf "$scratch"' EXIT

# Takes a package's folder, and enters a new project that has added it as a user's would.
enter_caller() {
  cd "$(mktemp -d "$scratch/XXXXXX")"
  mkdir src
  cp "$package/package.stet" .
  stet add "$1" radio/raster > added 2>&1 || { cat added; exit 1; }
}

# Writes README.md's examples to $examples, as 1.stet, 2.stet and so on. What it says that each
# prints goes in 1.text, 2.text and so on.
extract_examples() {
  examples=$(mktemp -d "$scratch/XXXXXX")
  awk -v folder="$examples" '
    /^```stet$/ { count++ }
    /^```/ { kind = substr($0, 4); next }
    kind { print > (folder "/" count "." kind) }
  ' "$package/README.md"
}
