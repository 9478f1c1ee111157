// What `--circular` can and can't change about a template's products.
part of products

// A circle's products that stop at or before its origin are exactly the linear ones, and have the
// same mismatches.
pub proof fn a_circle_keeps_the_linear_products(
  product: Product,
  listed: Mismatches,
  panel: Panel,
  template: [u8],
  window: Window,
  tolerance: Tolerance,
) {
  claim product.is_real(panel, template, :linear, window, tolerance)
    == (product.end <= template.size
      and product.is_real(panel, template, :circular, window, tolerance))
  claim if product.end <= template.size {
    listed.are_for(product, panel, template)
      == listed.are_for(product, panel, Topology.circular.unrolled(template))
  }
}

// If a circle is begun `cut` bases later, each product moves back by that much, and keeps its
// length, primers and mismatches. Nothing else becomes a product.
pub proof fn the_cut_does_not_matter(
  product: Product,
  moved: Product,
  listed: Mismatches,
  cut: Int,
  panel: Panel,
  template: [u8],
  window: Window,
  tolerance: Tolerance,
) {
  spec recut = template[cut..] + template[..cut]

  require 0 <= cut <= template.size, product.start < template.size
  require moved.start == product.start - cut + if product.start < cut { template.size } else { 0 }
  require moved.length() == product.length(),
    moved.left == product.left,
    moved.right == product.right

  claim product.is_real(panel, template, :circular, window, tolerance)
    == moved.is_real(panel, recut, :circular, window, tolerance)
  claim if product.is_real(panel, template, :circular, window, tolerance) {
    listed.are_for(product, panel, Topology.circular.unrolled(template))
      == listed.are_for(moved, panel, Topology.circular.unrolled(recut))
  }
}

// However wide the window is, a pair is never flagged for making one product on each of several
// laps: two products of the same primers at the same places on a circle are the same product.
pub proof fn two_sites_make_one_product(
  one: Product,
  other: Product,
  panel: Panel,
  template: [u8],
  window: Window,
  tolerance: Tolerance,
) {
  require one.is_real(panel, template, :circular, window, tolerance)
  require other.is_real(panel, template, :circular, window, tolerance)
  require one.left == other.left, one.start % template.size == other.start % template.size
  require one.right == other.right, one.end % template.size == other.end % template.size
  claim one == other
}
