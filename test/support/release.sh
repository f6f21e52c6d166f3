# Makes a new project that adds this package as README.md says, with standard input as its program.
# Releases it, and checks that the release prints what `stet run` does, and the first argument if
# there is one. It runs in the package's folder.
set -eu

package=$PWD
work=$(mktemp -d)
trap 'rm -rf "$work"' EXIT

# With an empty cache, no proof is kept from an earlier run.
export STET_CACHE="$work/cache"

stet new "$work/program" tool empty >/dev/null
cd "$work/program"
cat >src/main.stet
stet add "$package" type/ligatron >/dev/null
stet release

out/main >"$work/released"
stet run >"$work/run"
test -s "$work/released"
diff -u "$work/run" "$work/released"
if [ $# -gt 0 ]; then printf '%s\n' "$1" | diff -u - "$work/released"; fi
