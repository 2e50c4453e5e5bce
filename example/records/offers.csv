date,student,school,grade,expires
2026-07-08,Ben,Alder,3,2026-07-28
2026-07-29,Cara,Alder,3,2026-08-12
2026-08-11,Dev,Birchwood,3,2026-08-25
2026-08-24,Eli,Birchwood,3,2026-09-07
2026-08-27,Fay,Cedar Hill,3,2026-09-10
2026-07-13,Gus,Alder,K,2026-07-27
2026-07-13,Hana,Birchwood,K,2026-07-27
2026-08-04,Ivy,Cedar Hill,K,2026-08-18
2026-08-05,Jon,Cedar Hill,K,2026-08-19
