{"on":"2027-01-04","event":"forecast","id":"copper","department":"Metals","currency":"USD","amount":500000,"due":"2027-03-31"}
{"on":"2027-01-04","event":"forecast","id":"cocoa","department":"Softs","currency":"GBP","amount":200000,"due":"2027-03-15"}
{"on":"2027-01-04","event":"forecast","id":"sugar","department":"Softs","currency":"USD","amount":80000,"due":"2027-04-15"}
{"on":"2027-01-05","event":"contract","id":"FX-1","currency":"USD","amount":300000,"matures":"2027-03-31"}
{"on":"2027-01-05","event":"contract","id":"FX-2","currency":"USD","amount":250000,"matures":"2027-04-07"}
{"on":"2027-01-05","event":"contract","id":"FX-3","currency":"GBP","amount":200000,"matures":"2027-03-15"}
{"on":"2027-01-05","event":"link","id":"L1","contract":"FX-1","forecast":"copper","amount":300000}
{"on":"2027-01-05","event":"link","id":"L2","contract":"FX-2","forecast":"copper","amount":250000}
{"on":"2027-01-05","event":"link","id":"L3","contract":"FX-3","forecast":"cocoa","amount":200000}
{"on":"2027-02-10","event":"resize","forecast":"copper","amount":420000}
{"on":"2027-02-20","event":"delay","forecast":"cocoa","due":"2027-05-20"}
{"on":"2027-03-01","event":"resize","forecast":"sugar","amount":50000}
{"on":"2027-03-02","event":"link","id":"L4","contract":"FX-2","forecast":"sugar","amount":50000}
{"on":"2027-03-31","event":"invoice","forecast":"copper","amount":350000}
