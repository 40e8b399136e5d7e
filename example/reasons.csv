reason,kind
Better pay,resigned
Failed probation,dismissed
Term ended,planned
Role cut,layoff
