date,change,unit,name,parent,into
2020-01-01,open,ENG,Engineering,,
2020-01-01,open,PROD,Product,ENG,
2020-01-01,open,QA,Quality,ENG,
2020-01-01,open,OPS,Operations,,
2020-01-01,open,HELP,Help Desk,OPS,
2020-01-01,open,FIELD,Field Service,OPS,
2025-04-01,rename,HELP,Customer Care,,
2025-07-01,open,WEB,Web,ENG,
2025-07-01,open,APP,Apps,ENG,
2025-07-01,split,PROD,,,WEB;APP
2026-01-01,merge,FIELD,,,HELP
2026-03-01,move,QA,,OPS,
