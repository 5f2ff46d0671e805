villa,arrive,depart
Adelfa,2027-05-29,2027-06-12
Azahar,2027-05-29,2027-06-05
Coral,2027-05-29,2027-06-02
Duna,2027-05-29,2027-06-05
Jazmín,2027-05-29,2027-06-12
Levante,2027-05-29,2027-06-05
Romero,2027-05-29,2027-06-05
Cala,2027-06-01,2027-06-05
Azahar,2027-06-05,2027-06-12
Brisa,2027-06-05,2027-06-12
Cala,2027-06-05,2027-06-12
Faro,2027-06-05,2027-06-12
Gaviota,2027-06-05,2027-06-12
Levante,2027-06-05,2027-06-12
Limonero,2027-06-05,2027-06-12
Almendro,2027-06-12,2027-06-19
Faro,2027-06-12,2027-06-26
Gaviota,2027-06-12,2027-06-26
Marina,2027-06-12,2027-06-19
Naranjo,2027-06-12,2027-06-19
Palmera,2027-06-12,2027-06-26
Romero,2027-06-12,2027-06-26
Adelfa,2027-06-19,2027-06-26
Almendro,2027-06-19,2027-07-03
Brisa,2027-06-19,2027-06-26
Duna,2027-06-19,2027-06-26
Mirador,2027-06-19,2027-06-26
Naranjo,2027-06-19,2027-06-26
Buganvilla,2027-06-26,2027-07-03
Cala,2027-06-26,2027-07-10
Coral,2027-06-26,2027-07-03
Duna,2027-06-26,2027-07-03
Higuera,2027-06-26,2027-07-03
Jazmín,2027-06-26,2027-07-03
Levante,2027-06-26,2027-07-03
Marina,2027-06-26,2027-07-03
Mirador,2027-06-26,2027-07-03
Olivo,2027-06-26,2027-07-10
Palmera,2027-06-26,2027-07-03
Brisa,2027-06-29,2027-07-03
Limonero,2027-06-29,2027-07-03
Adelfa,2027-07-03,2027-07-17
Azahar,2027-07-03,2027-07-10
Brisa,2027-07-03,2027-07-07
Faro,2027-07-03,2027-07-10
Gaviota,2027-07-03,2027-07-10
Jazmín,2027-07-03,2027-07-10
Levante,2027-07-03,2027-07-10
Marina,2027-07-03,2027-07-17
Mirador,2027-07-03,2027-07-10
Naranjo,2027-07-03,2027-07-10
Palmera,2027-07-03,2027-07-10
Romero,2027-07-03,2027-07-10
Almendro,2027-07-10,2027-07-17
Azahar,2027-07-10,2027-07-17
Brisa,2027-07-10,2027-07-17
Cala,2027-07-10,2027-07-17
Coral,2027-07-10,2027-07-14
Duna,2027-07-10,2027-07-17
Higuera,2027-07-10,2027-07-17
Jazmín,2027-07-10,2027-07-17
Levante,2027-07-10,2027-07-17
Limonero,2027-07-10,2027-07-17
Mirador,2027-07-10,2027-07-17
Palmera,2027-07-10,2027-07-24
Romero,2027-07-10,2027-07-17
Adelfa,2027-07-17,2027-07-21
Almendro,2027-07-17,2027-07-24
Azahar,2027-07-17,2027-07-24
Brisa,2027-07-17,2027-07-24
Buganvilla,2027-07-17,2027-07-24
Cala,2027-07-17,2027-07-24
Coral,2027-07-17,2027-07-24
Faro,2027-07-17,2027-07-24
Gaviota,2027-07-17,2027-07-24
Higuera,2027-07-17,2027-07-24
Levante,2027-07-17,2027-07-21
Limonero,2027-07-17,2027-07-24
Marina,2027-07-17,2027-07-31
Mirador,2027-07-17,2027-07-24
Naranjo,2027-07-17,2027-07-24
Olivo,2027-07-17,2027-07-24
Romero,2027-07-17,2027-07-31
Duna,2027-07-20,2027-07-24
Adelfa,2027-07-24,2027-08-07
Almendro,2027-07-24,2027-07-31
Azahar,2027-07-24,2027-07-31
Buganvilla,2027-07-24,2027-08-07
Cala,2027-07-24,2027-07-31
Coral,2027-07-24,2027-07-31
Duna,2027-07-24,2027-07-31
Gaviota,2027-07-24,2027-07-31
Higuera,2027-07-24,2027-08-07
Jazmín,2027-07-24,2027-07-31
Limonero,2027-07-24,2027-07-28
Mirador,2027-07-24,2027-07-28
Naranjo,2027-07-24,2027-07-31
Olivo,2027-07-24,2027-07-31
Palmera,2027-07-24,2027-07-31
Faro,2027-07-27,2027-07-31
Levante,2027-07-27,2027-07-31
Almendro,2027-07-31,2027-08-07
Azahar,2027-07-31,2027-08-14
Brisa,2027-07-31,2027-08-07
Cala,2027-07-31,2027-08-07
Coral,2027-07-31,2027-08-07
Duna,2027-07-31,2027-08-14
Faro,2027-07-31,2027-08-07
Gaviota,2027-07-31,2027-08-14
Jazmín,2027-07-31,2027-08-14
Levante,2027-07-31,2027-08-04
Limonero,2027-07-31,2027-08-07
Marina,2027-07-31,2027-08-04
Mirador,2027-07-31,2027-08-07
Naranjo,2027-07-31,2027-08-14
Olivo,2027-07-31,2027-08-07
Palmera,2027-07-31,2027-08-07
Romero,2027-07-31,2027-08-07
Adelfa,2027-08-07,2027-08-14
Brisa,2027-08-07,2027-08-21
Buganvilla,2027-08-07,2027-08-21
Cala,2027-08-07,2027-08-14
Coral,2027-08-07,2027-08-14
Faro,2027-08-07,2027-08-14
Higuera,2027-08-07,2027-08-21
Levante,2027-08-07,2027-08-21
Limonero,2027-08-07,2027-08-21
Marina,2027-08-07,2027-08-21
Mirador,2027-08-07,2027-08-21
Olivo,2027-08-07,2027-08-21
Palmera,2027-08-07,2027-08-14
Romero,2027-08-07,2027-08-14
Almendro,2027-08-10,2027-08-14
Adelfa,2027-08-14,2027-08-21
Almendro,2027-08-14,2027-08-28
Azahar,2027-08-14,2027-08-21
Cala,2027-08-14,2027-08-21
Coral,2027-08-14,2027-08-21
Duna,2027-08-14,2027-08-21
Faro,2027-08-14,2027-08-21
Gaviota,2027-08-14,2027-08-18
Jazmín,2027-08-14,2027-08-21
Naranjo,2027-08-14,2027-08-21
Palmera,2027-08-14,2027-08-21
Romero,2027-08-14,2027-08-21
Adelfa,2027-08-21,2027-08-28
Brisa,2027-08-21,2027-08-28
Cala,2027-08-21,2027-08-28
Coral,2027-08-21,2027-08-28
Duna,2027-08-21,2027-08-28
Faro,2027-08-21,2027-08-28
Gaviota,2027-08-21,2027-08-28
Higuera,2027-08-21,2027-09-04
Jazmín,2027-08-21,2027-08-28
Levante,2027-08-21,2027-08-28
Limonero,2027-08-21,2027-08-28
Marina,2027-08-21,2027-08-28
Mirador,2027-08-21,2027-08-25
Naranjo,2027-08-21,2027-08-28
Olivo,2027-08-21,2027-08-28
Palmera,2027-08-21,2027-08-28
Romero,2027-08-21,2027-08-28
Buganvilla,2027-08-24,2027-08-28
Adelfa,2027-08-28,2027-09-01
Almendro,2027-08-28,2027-09-04
Brisa,2027-08-28,2027-09-04
Buganvilla,2027-08-28,2027-09-04
Faro,2027-08-28,2027-09-04
Gaviota,2027-08-28,2027-09-04
Jazmín,2027-08-28,2027-09-04
Levante,2027-08-28,2027-09-01
Limonero,2027-08-28,2027-09-01
Marina,2027-08-28,2027-09-04
Mirador,2027-08-28,2027-09-04
Naranjo,2027-08-28,2027-09-11
Olivo,2027-08-28,2027-09-04
Palmera,2027-08-28,2027-09-04
Duna,2027-08-31,2027-09-04
Adelfa,2027-09-04,2027-09-18
Almendro,2027-09-04,2027-09-11
Azahar,2027-09-04,2027-09-11
Brisa,2027-09-04,2027-09-11
Buganvilla,2027-09-04,2027-09-18
Coral,2027-09-04,2027-09-11
Faro,2027-09-04,2027-09-11
Higuera,2027-09-04,2027-09-11
Jazmín,2027-09-04,2027-09-11
Levante,2027-09-04,2027-09-18
Limonero,2027-09-04,2027-09-11
Marina,2027-09-04,2027-09-11
Romero,2027-09-04,2027-09-11
Brisa,2027-09-11,2027-09-18
Cala,2027-09-11,2027-09-18
Coral,2027-09-11,2027-09-25
Duna,2027-09-11,2027-09-18
Jazmín,2027-09-11,2027-09-18
Naranjo,2027-09-11,2027-09-18
Palmera,2027-09-11,2027-09-18
Romero,2027-09-11,2027-09-18
Almendro,2027-09-18,2027-09-25
Azahar,2027-09-18,2027-09-25
Cala,2027-09-18,2027-09-25
Higuera,2027-09-18,2027-09-25
Jazmín,2027-09-18,2027-09-25
Marina,2027-09-18,2027-09-25
Olivo,2027-09-18,2027-09-25
Romero,2027-09-18,2027-09-25
Buganvilla,2027-09-21,2027-09-25
