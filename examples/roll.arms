; Per pale argent and gules, a bend counterchanged.
(shield chaucer (per-pale argent gules) (bend counterchanged))

; Quarterly gules and or, in the first quarter a mullet argent.
(shield vere (quarterly (field gules (mullet argent (size 70))) or or gules))

; Checky or and azure, a fess gules.
(shield clifford (checky or azure) (fess gules (size 33.33)))

; Barry wavy of six or and gules.
(shield basset (barry wavy (repeats 4) or gules))

; Argent, on a chief gules two mullets or.
(shield st-john argent
  (chief gules (mullet (rows 2) or)))

; Or, a chief indented azure.
(shield butler or (chief indented azure))

; The rest are made up.
(shield castle (per-fess notched vert argent)
  (crescent (rows 2 1) counterchanged))

(shield river (per-bend wavy purpure or)
  (annulet counterchanged (size 66) (at 50 46)))

(shield star (per-pale sable argent)
  (mullet counterchanged (size 84) (at 50 46)))

(shield gable azure
  (chevron argent)
  (lozenge (rows 2 1) or))

(shield crossing (quarterly argent azure)
  (cross wavy counterchanged))

(shield heir (per-saltire vert or)
  (escutcheon (size 50) argent (cross-couped gules (at 50 45))))

(shield marriage (per-pale ruled
  (field argent (roundel (rows 2 1) gules))
  (field argent (mullet (rows 2 1) azure))))

(shield descent (quarterly ruled
  (field or (chevron gules))
  (field or (crescent (rows 1) sable))))
