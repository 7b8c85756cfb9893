address,status,interests
ann@example.com,active,fiction;poetry
bo@example.com,active,none
cy@example.com,active,
dee@example.com,active,fiction
eli@example.com,unsubscribed,fiction
fay@example.com,active,poetry
gus@example.com,active,none
