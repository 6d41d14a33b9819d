
2184213496 1 

3853094738 15 {"number":1,"recorded_at":"2027-01-07T16:53:51.059857Z","change":{"record":{"start":{"artefact":"M-5","unit":"g","pilot":"NMI-A","date":"2020-01-01"}}}}

2693799114 183 {"number":2,"recorded_at":"2027-01-07T16:53:51.063965Z","change":{"record":{"result":{"lab":"NMI-A","dates":["2020-01-01"],"value":"10.000","uncertainty":"0.001"}}}}

138634473 365 {"number":3,"recorded_at":"2027-01-07T16:53:51.068011Z","change":{"record":{"result":{"lab":"NMI-A","dates":["2020-01-03"],"value":"10.000","uncertainty":"0.001"}}}}

1289681095 546 {"number":4,"recorded_at":"2027-01-07T16:53:51.071814Z","change":{"record":{"shipment":{"lab":"PTB","date":"2020-01-10"}}}}

2044501462 686 {"number":5,"recorded_at":"2027-01-07T16:53:51.075278Z","change":{"record":{"receipt":{"lab":"PTB","date":"2020-01-12"}}}}

4249505611 825 {"number":6,"recorded_at":"2027-01-07T16:53:51.079436Z","change":{"record":{"result":{"lab":"PTB","dates":["2020-02-01"],"value":"10.020","uncertainty":"0.001"}}}}

3851936925 1005 {"number":7,"recorded_at":"2027-01-07T16:53:51.083211Z","change":{"record":{"shipment":{"lab":"NMI−A","date":"2020-02-02"}}}}

1986617677 1150 {"number":8,"recorded_at":"2027-01-07T16:53:51.086910Z","change":{"record":{"receipt":{"lab":"NMI−A","date":"2020-02-04"}}}}

3067069718 1294 {"number":9,"recorded_at":"2027-01-07T16:53:51.090714Z","change":{"record":{"result":{"lab":"NMI−A","dates":["2020-03-01"],"value":"10.000","uncertainty":"0.001"}}}}

1384455181 =1479
