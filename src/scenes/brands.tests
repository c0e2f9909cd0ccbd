// An excluded brand gets no staff discount, however it's spelled.
import server/scenarios
import /src/main { with_server }
import ./replies { column, due, due_and_used, remaining }
import ./requests { exchange, scan, sell, set_policy, work }
import ./shop { kettle, open_shop, Shop, work_days }

with scenarios

test "an excluded brand gets no staff discount when it only looks the same as in the policy" {
  (listed, scanned) = each(("Lux\u{200b}", "Lux"), ("Lux", "\u{feff}Lux"), ("Levi’s", "Levi's"))
  with_server(() => {
    Shop { manager, till, .. } = open_shop()
    _ = work(manager, "ann", 1)
    expect set_policy(manager, excluded_brands: [listed]).status() == 200
    sale = sell(till, [scan("kettle", 4000, brand: scanned)])
    expect column(sale, "amounts.discount") == [0]
  })
}

test "an excluded brand with a Turkish i gets no discount in either case" {
  with_server(() => {
    Shop { manager, till, .. } = open_shop()
    _ = work_days(manager, "ann", 5)
    expect set_policy(manager, excluded_brands: ["Işık", "Mavi"]).status() == 200
    for brand in ["IŞIK", "işik", "MAVİ", "mavı"] {
      preview = sell(till, [scan("jeans", 10_000, brand)], preview: true)
      expect due_and_used(preview) == (10_000, 0, 0)
    }

    for brand in ["Isik", "Mavì"] {
      preview = sell(till, [scan("jeans", 10_000, brand)], preview: true)
      expect due_and_used(preview) == (7000, 3000, 0)
    }
  })
}

test "an exchange into an excluded brand gets no staff discount, however the brand is spelled" {
  (brand, is_workwear) = (each("Lux", " l\u{a0}UX "), each(false, true))
  with_server(() => {
    Shop { manager, till, ann } = open_shop()
    _ = work(manager, "ann", 1)
    id = sell(till, [kettle]).text_at("id")
    made = exchange(till, id, [1], [scan("kettle", 4000, brand, workwear: is_workwear)])
    expect column(made, "amounts.discount") == [0] and due(made) == 1200
    expect remaining(ann) == (2000, 1000)
  })
}

test "a brand that was excluded after the sale keeps its discount only on the lines that are kept" {
  with_server(() => {
    Shop { manager, till, ann } = open_shop()
    _ = work_days(manager, "ann", 2)
    id = sell(till, [scan("kettle", 4000, quantity: 2)]).text_at("id")
    _ = set_policy(manager, excluded_brands: ["Acme"])
    expect column(exchange(till, id, [1], [kettle]), "amounts.discount") == [1200, 0]
    expect remaining(ann) == (2800, 2000)
  })
}
