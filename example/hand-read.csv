date,mm
2024-07-01,4.0
2024-07-02,NA
2024-07-03,50.0
2024-07-04,T
