import ./random_layouts { with_switches }
import ./sketches { add_up, fill, priced, sketch, translate, with_codes }

test "an amount can only be filled with zero, and any value has to fit" {
  (old_layout, new_layout) = (priced(`i { }`), priced(`i { fee city }`))
  expect fill("fee", each("0", "0.0", "0.00", "000")).objection(old_layout, new_layout) is none
  for value in ["5.00", "0.01", "10"] {
    expect fill("fee", value).objection(old_layout, new_layout) == :not_zero(value)
  }

  expect fill("fee", "0.000").objection(old_layout, new_layout) == :new_misfit("0.000")
  expect fill("city", " ").objection(old_layout, new_layout) == :new_misfit(" ")
  expect fill("city", ".").objection(old_layout, with_switches(new_layout, true)) == :not_zero(".")
}

test "a table has each old value once, and each value fits its own version" {
  old_layout = with_codes(sketch(`i { how }`), "how", "cash visa elo cheque")
  new_layout = with_codes(sketch(`i { how }`), "how", "01 03")
  tables = ["cash>01 visa>03 elo>03", "cash>01 cheque>99", "01>01", "elo>03 cash>01 elo>03", ""]
  expect tables.map(it => translate("how", it).objection(old_layout, new_layout))
    == [none, :new_misfit("99"), :old_misfit("01"), :listed_twice("elo"), :empty_table]
}

test "an amount isn't translated, and nothing else is added up" {
  (many, one) = (priced(`i { fee+ }`), priced(`i { fee }`))
  expect add_up("fee").objection(many, one) is none
  expect add_up("fee").objection(many, with_switches(one, false)) == :does_not_apply
  expect add_up("fee").objection(many, sketch(`i { fee }`)) == :does_not_apply
  expect translate("fee", "1>2").objection(one, sketch(`i { fee }`)) == :does_not_apply
}
