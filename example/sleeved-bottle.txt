Yoghurt drink, 330 mL: 22 g

Ñuñoa: grade F, 0 g recovered (0.00%), 22 g discarded
  bottle  PET   18 g  lost: discarded at optical sorter
  cap     PP   2.5 g  lost: discarded at optical sorter
  sleeve  PVC  1.5 g  lost: discarded at optical sorter
  Responsible:
    sleeve sends its piece the wrong way at optical sorter, losing 22 g (bottle, cap, sleeve)

Valdivia: grade F, 0 g recovered (0.00%), 22 g discarded
  bottle  PET   18 g  lost: PET flake is spoiled
  cap     PP   2.5 g  lost: reaches polyolefin flake, but isn't collected in this district
  sleeve  PVC  1.5 g  lost: ends up in PET flake, which doesn't recover it
  Contamination:
    PET flake gets 1.5 g of PVC in 19.5 g, and tolerates none
  Responsible:
    sleeve contaminates PET flake, losing 18 g (bottle)
    cap isn't recovered, losing 2.5 g
    sleeve isn't recovered, losing 1.5 g

Putre: grade F, 0 g recovered (0.00%), 22 g discarded
  bottle  PET   18 g  lost: no service takes it
  cap     PP   2.5 g  lost: no service takes it
  sleeve  PVC  1.5 g  lost: no service takes it
  Responsible:
    bottle isn't recovered, losing 22 g (bottle, cap, sleeve)

Single substitutions that raise a grade:
  Attach sleeve to bottle by perforated shrink fit, instead of shrink fit:
    raises Ñuñoa from F to B (93.18%)
  Use PP for sleeve, instead of PVC:
    raises Valdivia from F to B (81.81%)
  Use paper for sleeve, instead of PVC:
    raises Valdivia from F to B (81.81%)
