import ./job { Factors, Slab }
import ./samples { small_job }

test "tensile strength and stiffness match the code's table" {
  (concrete_mpa, tensile, gigapascals) =
    each((20.0, 2.2, 30.0), (40.0, 3.5, 35.0), (70.0, 4.6, 41.0))
  job = small_job()
  modulus = properties(Job { ..job, slab: Slab { ..job.slab, concrete_mpa } }).elastic_modulus
  expect flexural_strength(concrete_mpa, 800.0).is_near(tensile, 0.05)
  expect (modulus / 1000.0).is_near(gigapascals, 0.5)
}

test "the strengths of 250 mm of C32 match a hand calculation" {
  strengths = Strengths(small_job())
  expect strengths.flexural.is_near(2.721, 0.001)
  expect strengths.face_shear.is_near(5.581, 0.001)
  expect strengths.perimeter_shear.is_near(0.560, 0.001)
  expect strengths.depth == 187.5
  expect properties(small_job()).ground_stiffness == 0.05
}

test "a measured flexural strength is used, and a deep slab is weaker in shear" {
  job = small_job()
  slab = Slab { ..job.slab, thickness_mm: 400, flexural_mpa: 5.0 }
  strengths = Strengths(Job { ..job, slab, factors: Factors { concrete: 2.0 } })
  expect strengths.flexural == 2.5
  expect strengths.face_shear.is_near(4.186, 0.001)
  expect strengths.perimeter_shear.is_near(0.485, 0.001)
}

test "usage is the share of the strength, and nonsense never passes" {
  expect [1.0, 4.0, 6.0].map(demand => usage(demand, 4.0)) == [0.25, 1.0, 1.5]
  expect usage(1.0, -4.0) > 1.0 and usage(F64.nan(), 4.0) > 1.0
}
