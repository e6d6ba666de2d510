# What the scripts share to try the package from a caller's side. They source it from the project's
# top, and it removes their scratch folder when they end.

package=$PWD
scratch=$(mktemp -d)
trap 'rm -rf "$scratch"' EXIT

# Takes a package's folder, and enters a new project that has added it as a user's would.
enter_caller() {
  cd "$(mktemp -d "$scratch/XXXXXX")"
  mkdir src
  cp "$package/package.stet" .
  stet add "$1" radio/raster > added 2>&1 || { cat added; exit 1; }
}

# Prints the code of README.md's examples.
readme_examples() {
  awk '/^```/ { inside = /stet/; if (!inside) print ""; next } inside' "$package/README.md"
}
