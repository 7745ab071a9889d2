# Surveys that the scripts share. They read this file, which isn't a test itself.

# Prints the start of a semicircle's survey, as far as its joints. Takes the inner and outer radii,
# the number of blocks, and the number of edges that each block has on each outline.
semicircle() {
  awk -v inner="$1" -v outer="$2" -v blocks="$3" -v edges="$4" '
    function arc(name, radius,  i, angle) {
      printf "\"%s\": [", name
      for (i = 0; i <= n; i++) {
        angle = atan2(0, -1) * i / n
        printf "%s[%.3f, %.3f]", i ? ", " : "", -radius * cos(angle), radius * sin(angle)
      }
      print "],"
    }
    BEGIN {
      n = blocks * edges
      print "{"
      arc("inner", inner)
      arc("outer", outer)
      printf "\"joints\": [[1, 1]"
      for (i = 1 + edges; i <= n + 1; i += edges) printf ", [%d, %d]", i, i
      print "],"
    }'
}

# Prints an arch of 5,000 blocks, with every number at the top of its range. Its first line is just
# the opening brace, so `sed 1d` makes room for more fields.
large_arch() {
  semicircle 8800 10000 5000 1
  cat <<'END'
"width": 1000,
"stone": { "unit_weight": 1000, "friction": 1000 },
"fill": { "level": 10000, "unit_weight": 1000 },
"proposed_loads": [
  { "kind": "spread", "name": "floor", "from": -10000, "to": 0, "pressure": 1000000 }
]}
END
}

# Reads a survey, and prints a post for each point of its outer outline, with commas between them.
posts_on_back() {
  sed -n 's/^"outer": \[\(.*\)\],$/\1/p' |
    sed 's/\[\([-0-9.]*\), [-0-9.]*\]/{ "kind": "point", "name": "post", "x": \1, "force": 1000000 }/g'
}
