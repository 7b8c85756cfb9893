address,event,automation,email,at
ann@example.com,sent,welcome,hello,2027-01-06T09:00:00Z
ann@example.com,sent,welcome,plot,2027-01-08T09:00:00Z
bo@example.com,entered,welcome,,2027-01-09T18:00:00Z
bo@example.com,sent,welcome,hello,2027-01-09T18:00:00Z
bo@example.com,sent,editing,checklist,2027-01-08T12:00:00Z
bo@example.com,clicked,editing,checklist,2027-01-08T12:30:00Z
cy@example.com,sent,welcome,hello,2027-01-09T10:00:00Z
dee@example.com,sent,,dialogue,2026-11-20T08:00:00Z
dee@example.com,sent,welcome,hello,2027-01-09T08:00:00Z
eli@example.com,sent,welcome,hello,2027-01-09T07:00:00Z
fay@example.com,sent,editing,checklist,2027-01-09T15:00:00Z
gus@example.com,sent,editing,checklist,2026-12-01T15:00:00Z
gus@example.com,sent,editing,nudge,2026-12-06T15:00:00Z
