date,school,grade,places
2026-08-03,Cedar Hill,K,1
