[{"name": "office", "addresses": "10.1.0.0/16", "owner": "olga"}, {"name": "web", "addresses": "10.2.0.0/24", "owner": "walt"}]