employee,unit,type,start,end,reason
ada,ENG,permanent,2020-01-01,,
ben,PROD,permanent,2021-05-03,,
ben,WEB,permanent,2025-07-01,,
cleo,QA,permanent,2022-09-12,,
dev,FIELD,permanent,2023-02-01,,
eli,HELP,permanent,2023-06-05,2024-08-30,Better pay
eli,HELP,permanent,2025-10-06,,
fay,PROD,intern,2025-01-13,,
fay,APP,intern,2025-07-01,,
fay,APP,permanent,2025-09-01,,
gus,PROD,permanent,2025-02-03,2025-04-18,Better pay
hana,HELP,permanent,2025-03-03,2025-03-21,Failed probation
ivo,FIELD,permanent,2025-05-05,2026-02-27,Role cut
jo,HELP,permanent,2025-06-02,,
jo,QA,permanent,2025-11-03,,
kai,WEB,permanent,2025-09-15,,
kai,APP,permanent,2026-05-04,,
lena,APP,permanent,2026-08-03,,
mo,HELP,permanent,2026-12-07,2026-12-18,
