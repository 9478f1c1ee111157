// Takes one template from its bases to its rows.
part proofs/predict

import ./binding { Tolerance }
import ./circle
import ./fasta { Template }
import ./finder { Finder }
import ./panel { Panel }
import ./products { Mismatches, Product, Window, makes_product }
import ./report
import ./sites { Site, Sites }
import ./topology { Topology }
import ./verdicts { Tally }

// `tally` has the products of all the templates so far.
pub type Predictor {
  pub readonly finder: read Finder,
  pub readonly window: Window,
  pub readonly shape: Topology,
  pub readonly tally: Tally,
}
  claim @tally.panel == @finder.panel

pub fn Predictor.new(finder: Finder, window: Window, shape: Topology) -> Predictor {
  claim result.window == window,
    result.shape == shape,
    result.finder.panel == finder.panel,
    result.finder.tolerance == finder.tolerance,
    result.tally.products.is_empty(),
    result.tally.exact_products.is_empty()

  Predictor { finder, window, shape, tally: Tally(finder.panel) }
}

// Counts each of the template's products, and prints its row.
pub fn Predictor.add<E>(edit self, template: Template, print: fn([u8]) fails E) {
  // No row is made for a product that the template doesn't make, or with the wrong kind or pairs.
  claim before report.product_row(_, product, source, panel, _) {
    product.is_real(panel, template.bases, old @shape, old @window, old @finder.tolerance)
      and source.describes(product, panel.pairs)
  }

  // If mismatches are allowed, each row lists exactly the positions that mismatch.
  claim before report.product_row(_, product, _, panel, mismatches) {
    if mismatches is some(listed) {
      old @finder.tolerance.mismatches > 0
        and listed.are_for(product, panel, (old @shape).unrolled(template.bases))
    } else {
      old @finder.tolerance.mismatches == 0
    }
  }

  // Each product that it does make is counted once.
  claim if succeeds and @finder.misses_no_hit(template.bases, @shape) {
    every product: Product {
      @tally.products.count_of(product)
        == (old @tally.products).count_of(product)
          + Int(product.is_real(@finder.panel, template.bases, @shape, @window, @finder.tolerance))
    }
  }

  // It's counted as exact just when a run without mismatches would make it too.
  claim before Tally.add(_, product, is_exact) {
    is_exact == product.is_real(
      old @finder.panel,
      template.bases,
      old @shape,
      old @window,
      (old @finder.tolerance).exact(),
    )
  }

  // There's a row for each product that's counted, and it has this template's name.
  claim before report.product_row(name, product, _, _, _) {
    name == template.name and last Tally.add(_, counted, _) returned _ and counted == product
  }

  claim if succeeds {
    report.product_row.calls.size == @tally.products.size - old @tally.products.size
  }

  // On a circle, a longer product would overlap itself, or be a second one from the same two sites.
  window = @window.up_to(template.bases.size) else return
  found = match @shape {
    :linear => @finder.find(template.bases)
    :circular => circle.find_sites(@finder, template.bases, window.max)
  }

  for done, site in found.forward {
    invariant @tally.products
      == old @tally.products + products_from(found.forward[..done], found.reverse, window)
    invariant report.product_row.calls.size == @tally.products.size - old @tally.products.size

    spec earlier = @tally.products
    batch = products.starting_at(site, found, window)
    for at, product in batch {
      invariant @tally.products == earlier + batch[..at]
      invariant report.product_row.calls.size == @tally.products.size - old @tally.products.size

      mismatches: Mismatches? = if @finder.tolerance.mismatches > 0 {
        product.mismatches(@finder.panel, template.bases)
      } else {
        none
      }

      is_exact = if mismatches is some(listed) { listed.total() == 0 } else { true }
      source = @tally.add(product, is_exact)
      print(report.product_row(template.name, product, source, @tally.panel, mismatches))
    }
  }

  prove every product: Product {
    if found.are_exact_up_to(
      template.bases.size,
      window.max,
      @finder.panel,
      @shape.unrolled(template.bases),
      @finder.tolerance,
    ) {
      products_from(found.forward, found.reverse, window).count_of(product)
        == Int(product.is_real(@finder.panel, template.bases, @shape, @window, @finder.tolerance))
    }
  } by {
    exact_sites_give_exact_products(
      found, @finder.panel, template.bases, @shape, window, @finder.tolerance, product,
    )
  }
}
