date,student,school,grade
2026-07-06,Ada,Alder,3
2026-07-20,Kit,Dunmore,3
2026-08-10,Cara,Birchwood,3
