year,hotel,peer_group,profit,budget,guest_score
2024,Leeds,city,560000,500000,8.2
2024,York,city,432000,400000,8.6
2024,Derby,city,312000,300000,8.1
2024,Corby,roadside,190000,200000,7.9
2025,Leeds,city,480000,520000,8.0
2025,York,city,451000,410000,9.1
2025,Derby,city,325500,310000,8.3
2025,Corby,roadside,210000,200000,8.0
