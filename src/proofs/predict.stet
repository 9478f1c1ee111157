// Why pairing up exact sites gives each real product once.
part of predict

// What `products.starting_at` returns.
spec fn products_at(forward: Site, reverse: [Site], window: Window) -> [Product] {
  reverse.filter(site => makes_product(forward, site, window)).map(site => Product {
    start: forward.start,
    end: site.end,
    left: forward.primer,
    right: site.primer,
  })
}

spec fn products_from(forward: [Site], reverse: [Site], window: Window) -> [Product] {
  forward.flat_map(site => products_at(site, reverse, window))
}

spec fn starts(site: Site, product: Product) -> Bool {
  site.start == product.start and site.primer == product.left
}

spec fn ends(site: Site, product: Product) -> Bool {
  site.end == product.end and site.primer == product.right
}

proof fn count_at(forward: Site, reverse: [Site], window: Window, product: Product) {
  claim products_at(forward, reverse, window).count_of(product) == reverse.count(
    site => starts(forward, product)
      and ends(site, product)
      and makes_product(forward, site, window)
  )

  if reverse.last() is some(last) {
    rest = reverse[..reverse.size - 1]
    count_at(forward, rest, window, product)
    prove products_at(forward, reverse, window)
      == products_at(forward, rest, window) + products_at(forward, [last], window)
  }
}

// If only `left` and `right` can be the product's ends, it's made once for each way to pick them.
proof fn count_from(
  forward: [Site],
  reverse: [Site],
  window: Window,
  product: Product,
  left: Site,
  right: Site,
) {
  require every site in forward { starts(site, product) == (site == left) }
  require every site in reverse { ends(site, product) == (site == right) }
  claim products_from(forward, reverse, window).count_of(product)
    == if makes_product(left, right, window) {
      forward.count_of(left) * reverse.count_of(right)
    } else {
      0
    }

  if forward.last() is some(last) {
    rest = forward[..forward.size - 1]
    count_from(rest, reverse, window, product, left, right)
    count_at(last, reverse, window, product)
    prove products_at(last, reverse, window).count_of(product)
      == if last == left and makes_product(left, right, window) {
        reverse.count_of(right)
      } else {
        0
      }
  }
}

proof fn exact_sites_give_exact_products(
  found: Sites,
  panel: Panel,
  template: [u8],
  shape: Topology,
  window: Window,
  tolerance: Tolerance,
  product: Product,
) {
  spec letters = shape.unrolled(template)

  require found.are_exact_up_to(template.size, window.max, panel, letters, tolerance)
  require window.max <= template.size

  claim products_from(found.forward, found.reverse, window).count_of(product)
    == Int(product.is_real(panel, template, shape, window, tolerance))

  prove every site in found.forward {
    site.start < template.size and site.is_real(:forward, panel, letters, tolerance)
  }

  prove every site in found.reverse { site.is_real(:reverse, panel, letters, tolerance) }

  if panel.primers.get(product.left) is some(first)
      and panel.primers.get(product.right) is some(second)
      and product.start + first.codes.size + second.codes.size <= product.end {
    left = Site {
      start: product.start,
      end: product.start + first.codes.size,
      primer: product.left,
    }

    right = Site { start: product.end - second.codes.size, end: product.end, primer: product.right }
    count_from(found.forward, found.reverse, window, product, left, right)
  }
}
