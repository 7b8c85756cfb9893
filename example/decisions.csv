address,automation,reason,decision
cy@example.com,welcome,,interested in fiction
