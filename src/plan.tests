fn refusal(text: Str) -> Text {
  _ = Plan.from_json(text) catch e { return "{e}" }
  "accepted"
}

fn with_member(member: Str) -> Text { `{"title":"Set","volumes":[{"title":"One"}],` + member + "}" }

test "a plan reads back as it was written" (plan: Plan) {
  expect Plan.from_json(plan.to_json()) == plan
}

test "settings that are left out take their defaults" {
  plan = Plan.from_json(with_member(`"binding":{"leaf_mm":0.085}`))
  expect plan.binding == Binding { leaf_mm: 0.085 } and plan.lettering == Lettering {}
}

test "a file that gives no pins or limits has none, and is saved without them" {
  plan = Plan.from_json(
    `{"title":"Set","volumes":[{"title":"One","stories":[{"title":"A","pages":1}]}]}`
  )
  expect not plan.volumes[0].stories[0].is_pinned
  expect plan.binding.fewest_pages is none and plan.binding.most_pages is none
  expect not plan.to_json().contains(each("is_pinned", "fewest_pages", "most_pages"))
}

test "a file that gives no fold margin has one of 0, which is left out when it's saved" {
  plan = Plan.from_json(with_member(`"binding":{}`))
  expect plan.fold_margin_mm == 0 and not plan.to_json().contains("fold_margin")
  expect plan.to_json().contains(each("section_pages", "line_height_mm", "areas"))
}

test "a plan that can't be printed is refused, with the reason" {
  expect refusal(`{"title":"Set","volumes":[]}`).contains("at least one volume")
  expect refusal(`{"title":" ","volumes":[{"title":"One"}]}`).contains("not blank")
  expect refusal(`{"title":"a\nb","volumes":[{"title":"One"}]}`).contains("one line")
  expect refusal(with_member(`"binding":{"section_pages":15}`)).contains("even number")
  expect refusal(with_member(`"binding":{"leaf_mm":0}`)).contains("leaf_mm")
  expect refusal(with_member(`"binding":{"gap":3}`)).contains("gap")
  expect refusal(with_member(`"binding":{"fewest_pages":577,"most_pages":576}`)).contains("above")
  expect refusal(with_member(`"fold_margin_mm":` + each("-1", "2.8371", "10000.001")))
    .contains("fold_margin_mm")
}

test "a protected area may reach the picture's edge, but not pass it" {
  area = `"areas":[{"name":"Moon","left":90,"top":40,"width":10,"height":10}]}`
  expect refusal(with_member(`"picture":{"width":100,"height":50,` + area)) == "accepted"
  expect refusal(with_member(`"picture":{"width":99,"height":50,` + area)).contains("outside")
  expect refusal(with_member(`"picture":{"width":100,"height":49,` + area)).contains("outside")
}
