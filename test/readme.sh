#!/bin/sh
# Follows README.md's first steps in a new project, and compares what the example prints.
set -e

package=$PWD
block() { sed -n "/^\`\`\`$1\$/,/^\`\`\`\$/p" "$package/README.md" | sed '1d;$d'; }

folder=$(mktemp -d)
trap 'rm -rf "$folder"' EXIT
cd "$folder"
eval "$(block sh | sed 's|PATH/TO/THIS/FOLDER|"$package"|')"
block stet > src/main.stet
stet run src/main.stet > printed.txt
block text | diff - printed.txt
