Water bottle, 1.5 L: 31.4 g

Ñuñoa: grade F, 2.2 g recovered (7.00%), 29.2 g discarded
  bottle  PET        28 g  lost: PET flake is spoiled
  cap     PP        2.2 g  recovered in polyolefin flake
  label   paper     1.1 g  lost: ends up in PET flake, which doesn't recover it
  glue    hot melt  0.1 g  lost: ends up in PET flake, which doesn't recover it
  Contamination:
    PET flake gets 1.1 g of paper in 29.2 g, and tolerates none
  Responsible:
    label contaminates PET flake, losing 28 g (bottle)
    glue keeps a contaminant attached in PET flake, losing 28 g (bottle)
    label isn't recovered, losing 1.1 g
    glue isn't recovered, losing 0.1 g

Valdivia: grade F, 0 g recovered (0.00%), 31.4 g discarded
  bottle  PET        28 g  lost: PET flake is spoiled
  cap     PP        2.2 g  lost: reaches polyolefin flake, but isn't collected in this district
  label   paper     1.1 g  lost: ends up in PET flake, which doesn't recover it
  glue    hot melt  0.1 g  lost: ends up in PET flake, which doesn't recover it
  Contamination:
    PET flake gets 1.1 g of paper in 29.2 g, and tolerates none
  Responsible:
    label contaminates PET flake, losing 28 g (bottle)
    glue keeps a contaminant attached in PET flake, losing 28 g (bottle)
    cap isn't recovered, losing 2.2 g
    label isn't recovered, losing 1.1 g
    glue isn't recovered, losing 0.1 g

Putre: grade F, 0 g recovered (0.00%), 31.4 g discarded
  bottle  PET        28 g  lost: no service takes it
  cap     PP        2.2 g  lost: no service takes it
  label   paper     1.1 g  lost: no service takes it
  glue    hot melt  0.1 g  lost: no service takes it
  Responsible:
    bottle isn't recovered, losing 31.4 g (bottle, cap, label, glue)

Single substitutions that raise a grade:
  Use wash-off glue for glue, instead of hot melt:
    raises Ñuñoa from F to A (96.17%)
    raises Valdivia from F to B (89.17%)
