manager,hotel,from,to,target_bonus
Amir Shah,Leeds,2021-05-01,,12000
Chloe Park,York,2022-09-15,,10000
Ben Okafor,Derby,2020-01-06,2025-06-30,9000
Dana Ruiz,Corby,2023-03-01,2025-06-30,8000
Dana Ruiz,Derby,2025-07-01,,9000
