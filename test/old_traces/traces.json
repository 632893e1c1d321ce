{"items":[{"id":"066473e890b8181c56eacc4474f22440","route":["barn","silo","mill"],"bytes":1000000,"slow_below_kbps":1000,"queued_at":"2027-01-07T05:14:06.079Z","status":"measured","measurement":{"attempt":1,"started_at":"2027-01-07T05:14:06.083Z","sent":{"bytes":1000000,"ms":20000},"received":{"bytes":1000000,"ms":20000},"kbps":400,"is_slow":true},"missed_attempts":[],"trace":{"conclusion":"tracing","suspects":[{"link":["barn","silo"],"verdict":"slow","test":"066473e890cf88e1833d55c2f65a0d1d","measurement":{"attempt":2,"started_at":"2027-01-07T05:15:07.106Z","sent":{"bytes":1000000,"ms":20000},"received":{"bytes":1000000,"ms":20000},"kbps":400,"is_slow":true}},{"link":["silo","mill"],"verdict":"pending","test":"066473e890cf89589eaaf76e088d4270"}],"cleared":[]}}]}
