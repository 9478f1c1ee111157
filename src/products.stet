// Pairs up a template's binding sites into products.
part proofs/products

import ./binding { Strand, Tolerance, mismatched }
import ./dna { Code }
import ./panel { Panel }
import ./sites { Site, Sites }
import ./topology { Topology }

// The sizes that are reported, including both ends.
pub data Window { min: Size, max: Size } where min <= max

// Returns the part of the window that's no longer than `size`, if any is.
pub fn Window.up_to(self, size: Size) -> Window? {
  if size < @min { none } else { Window { min: @min, max: min(@max, size) } }
}

// `left` and `right` are the indexes of the primers at its two ends. On a circle, `end` goes on
// counting past the origin.
pub data Product { start: Size, end: Size, left: Int, right: Int } where start < end

pub fn Product.length(self) -> Int {
  claim result == @end - @start, result > 0

  @end - @start
}

// Whether the left primer binds at the start, the right one binds the other strand at the end, the
// two don't overlap, and the whole fits the window. On a circle, it starts in the first lap and is
// no longer than one.
pub spec fn Product.is_real(
  self,
  panel: Panel,
  template: [u8],
  shape: Topology,
  window: Window,
  tolerance: Tolerance,
) -> Bool {
  letters = shape.unrolled(template)
  panel.primers.get(@left) is some(left)
    and panel.primers.get(@right) is some(right)
    and @start + left.codes.size + right.codes.size <= @end <= letters.size
    and @start < template.size
    and @end - @start <= template.size
    and window.min <= @end - @start <= window.max
    and tolerance.admits(left.codes, :forward, letters[@start..@start + left.codes.size])
    and tolerance.admits(right.codes, :reverse, letters[@end - right.codes.size..@end])
}

// Allowing more mismatches never loses a product. The rest of its row doesn't depend on the limits.
pub proof fn more_mismatches_lose_no_product(
  product: Product,
  panel: Panel,
  template: [u8],
  shape: Topology,
  window: Window,
  strict: Tolerance,
  loose: Tolerance,
) {
  require strict.mismatches <= loose.mismatches
  require strict.exact_end >= loose.exact_end or strict.mismatches == 0
  claim if product.is_real(panel, template, shape, window, strict) {
    product.is_real(panel, template, shape, window, loose)
  }
}

// Which letters of each of a product's primers mismatch, counting from 1 at the primer's 3' end.
pub data Mismatches { left: List<Int>, right: List<Int> }

pub fn Mismatches.total(self) -> Int { @left.size + @right.size }

// Whether these are exactly the positions that mismatch, in rising order.
pub spec fn Mismatches.are_for(self, product: Product, panel: Panel, template: [u8]) -> Bool {
  Product { start, end, .. } = product
  panel.primers.get(product.left) is some(left)
    and panel.primers.get(product.right) is some(right)
    and start + left.codes.size + right.codes.size <= end <= template.size
    and @left == mismatched(left.codes, :forward, template[start..start + left.codes.size])
    and @right == mismatched(right.codes, :reverse, template[end - right.codes.size..end])
}

pub fn Product.mismatches(self, panel: Panel, template: [u8]) -> Mismatches {
  claim every shape: Topology {
    if @start + panel.primers[@left].codes.size + panel.primers[@right].codes.size
        <= @end
        <= shape.unrolled(template).size {
      result.are_for(self, panel, shape.unrolled(template))
    }
  }

  left = panel.primers[@left].codes
  right = panel.primers[@right].codes
  Mismatches {
    left: positions_at(left, :forward, template, @start),
    right: positions_at(right, :reverse, template, @end - right.size),
  }
}

inline fn positions_at(primer: [Code], strand: Strand, template: [u8], start: Int) -> List<Int> {
  claim every shape: Topology {
    if shape.unrolled(template).slice(start, start + primer.size) is some(letters) {
      result == mismatched(primer, strand, letters)
    }
  }

  end = start + primer.size
  if end <= template.size {
    binding.mismatch_positions(primer, strand, template[start..end])
  } else {
    binding.mismatch_positions(primer, strand, topology.past_origin(template, start, end))
  }
}

pub spec fn makes_product(forward: Site, reverse: Site, window: Window) -> Bool {
  forward.end <= reverse.start and window.min <= reverse.end - forward.start <= window.max
}

// Returns the products that begin at one forward site. A repetitive template can have far more
// products than sites, so they're never all collected.
pub fn starting_at(forward: Site, sites: Sites, window: Window) -> List<Product> {
  // There's one product for each reverse site that qualifies, and no other.
  claim result
    == sites.reverse
      .filter(reverse => makes_product(forward, reverse, window))
      .map(reverse => Product {
        start: forward.start,
        end: reverse.end,
        left: forward.primer,
        right: reverse.primer,
      })

  // No product is outside the window, or too short to hold its first primer and then another.
  claim every product in result {
    window.min <= product.length() <= window.max and product.end > forward.end
  }

  first = sites.reverse.partition_point(reverse => reverse.end - forward.start < window.min)
  last = sites.reverse.partition_point(reverse => reverse.end - forward.start <= window.max)
  sites.reverse[first..last]
    .filter(reverse => forward.end <= reverse.start)
    .map(reverse => Product {
      start: forward.start,
      end: reverse.end,
      left: forward.primer,
      right: reverse.primer,
    })
}
