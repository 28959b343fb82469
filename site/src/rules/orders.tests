import ./stripes

expect orders_of([:indigo, :weld, :indigo]).size == 3
expect orders_of(Dye.all).size == 120

test "the easiest order doesn't open a spot only to tie it again" {
  warp: List<stripes.Thread> = [[:red, :umber]]
  expect plan_for(warp, [:weld, :madder, :indigo]).tie_count() == 2
  expect easiest_order(plan_for(warp, [:weld, :madder, :indigo])) == [:weld, :indigo, :madder]
  expect easiest_order(plan_for(warp, [:madder, :weld, :indigo])) == [:madder, :weld, :indigo]
}
