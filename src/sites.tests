import ./notation

test "the sites are the stems and buds, in the order that they're read" {
  // The inner list is packed first, so the outer one starts at 3.
  (store, root) = notation.packed("F[+B*]5A")
  expect find_sites(store, root, bud => Int(bud - 'A')).map(site => (site.address(), site.label()))
    == [(3, stem_label), (1, 1), (6, 0)]
}
