date,student,family,school,grade,from_school
2026-08-01,Cara,Okafor,Alder,3,Birchwood
2026-08-26,Eli,Novak,Birchwood,3,Cedar Hill
2026-08-31,Fay,Reyes,Cedar Hill,3,Dunmore
2026-07-15,Gus,Lind,Alder,K,Birchwood
2026-07-16,Hana,Sato,Birchwood,K,Alder
2026-08-06,Ivy,Moss,Cedar Hill,K,Alder
