# Reads README.md's examples, for test/readme.sh and slow/importer.sh to include from the package's
# folder. Each example is a block of Stet, and what it prints is the block of text that follows it.

readme=$PWD/README.md

# Their numbers, from 1.
examples=$(seq "$(grep -c '^```stet$' "$readme")")
test -n "$examples"

# Prints the block in language $1 that belongs to example $2.
readme_block() {
  awk -v language="$1" -v wanted="$2" '
    /^```stet$/ { seen++ }
    /^```/ { inside = $0 == "```" language && seen == wanted; next }
    inside' "$readme"
}

example_code() { readme_block stet "$1"; }
example_output() { readme_block text "$1"; }
