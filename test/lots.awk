# Writes `count` triangles that lie apart, as lot0.parcel and so on in `folder`.
BEGIN {
  for (i = 0; i < count; i++) {
    file = folder "/lot" i ".parcel"
    printf "owner Ada\ncorner a%d %d 0\ncorner b%d %d 0\n", i, 9 * i, i, 9 * i + 5 > file
    printf "corner c%d %d 7\n", i, 9 * i > file
    close(file)
  }
}
