date,event,id,from,to,kg,farmer,protein
2026-09-01,deliver,D1,,North,30000,Ames,12.0
2026-09-01,deliver,D2,,North,10000,Brandt,14.0
2026-09-01,deliver,D3,,South,20000,Cho,11.0
2026-09-02,move,,North,South,20000,,
2026-09-02,ship,T1,North,,20000,,
2026-09-03,deliver,D4,,North,25000,Dietz,13.0
2026-09-03,ship,T2,South,,30000,,
2026-09-03,ship,T2,North,,10000,,
2026-09-04,ship,T3,North,,14900,,
2026-09-04,cleanout,,North,,100,,
2026-09-05,deliver,D5,,North,18000,Ames,12.4
2026-09-05,ship,T4,North,,12000,,
