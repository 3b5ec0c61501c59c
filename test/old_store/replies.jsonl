{"version":1,"rules":[{"id":"0664691db90b90e29fbb2e35a4c1857c","action":"allow","source":"192.0.2.0/24","destination":"10.1.0.0/16","protocol":"tcp","ports":"22"}]}
{"proposals":[{"id":"0664691db90b90e29fbb2e35a4c1857c","status":"applied","author":"eve","revision":1,"change":{"kind":"add","rule":{"id":"0664691db90b90e29fbb2e35a4c1857c","action":"allow","source":"192.0.2.0/24","destination":"10.1.0.0/16","protocol":"tcp","ports":"22"},"place":"last"},"reason":"why","approvals":[{"by":"olga","zones":["office"],"at":"2027-01-06T16:21:33.282Z","version":0}],"waiting_for":[],"version":1},{"id":"0664691db932a09ffc789ce57e9602e2","status":"rejected","author":"eve","revision":1,"change":{"kind":"add","rule":{"id":"0664691db932a09ffc789ce57e9602e2","action":"allow","source":"192.0.2.0/24","destination":"10.1.0.1","protocol":"tcp","ports":"22"},"place":"last"},"reason":"why","approvals":[],"waiting_for":[],"rejection":{"code":"shadowed","count":1,"shadows":[{"rule":"0664691db932a09ffc789ce57e9602e2","caught_by":["0664691db90b90e29fbb2e35a4c1857c"]}]}},{"id":"0664691db93a704f94d1c33682beaccb","status":"declined","author":"eve","revision":1,"change":{"kind":"remove","rule":{"id":"0664691db90b90e29fbb2e35a4c1857c","action":"allow","source":"192.0.2.0/24","destination":"10.1.0.0/16","protocol":"tcp","ports":"22"}},"reason":"why","approvals":[],"waiting_for":[],"declined":{"by":"olga","reason":"no"}},{"id":"0664691db9618039b6815f922ed35dad","status":"withdrawn","author":"eve","revision":1,"change":{"kind":"move","rule":{"id":"0664691db90b90e29fbb2e35a4c1857c","action":"allow","source":"192.0.2.0/24","destination":"10.1.0.0/16","protocol":"tcp","ports":"22"},"place":"first"},"reason":"why","approvals":[],"waiting_for":[]},{"id":"0664691db978f007ae0edd42443f46bf","status":"pending","author":"eve","revision":1,"change":{"kind":"add","rule":{"id":"0664691db978f007ae0edd42443f46bf","action":"allow","source":"10.1.0.0/16","destination":"10.2.0.1","protocol":"tcp","ports":"443"},"place":{"before":"0664691db90b90e29fbb2e35a4c1857c"}},"reason":"why","approvals":[{"by":"olga","zones":["office"],"at":"2027-01-06T16:21:33.308Z","version":1}],"waiting_for":[{"name":"web","addresses":"10.2.0.0/24","owner":"walt"}]}],"next":null}
{"entries":[{"number":1,"at":"2027-01-06T16:21:33.248Z","event":{"kind":"zones_set","zones":[{"name":"office","addresses":"10.1.0.0/16","owner":"olga"},{"name":"web","addresses":"10.2.0.0/24","owner":"walt"}]}},{"number":2,"at":"2027-01-06T16:21:33.274Z","by":"eve","event":{"kind":"proposed","reason":"why"},"proposal":"0664691db90b90e29fbb2e35a4c1857c","revision":1,"change":{"kind":"add","rule":{"id":"0664691db90b90e29fbb2e35a4c1857c","action":"allow","source":"192.0.2.0/24","destination":"10.1.0.0/16","protocol":"tcp","ports":"22"},"place":"last"}},{"number":3,"at":"2027-01-06T16:21:33.282Z","by":"olga","event":{"kind":"approved","zones":["office"],"version":0},"proposal":"0664691db90b90e29fbb2e35a4c1857c","revision":1,"change":{"kind":"add","rule":{"id":"0664691db90b90e29fbb2e35a4c1857c","action":"allow","source":"192.0.2.0/24","destination":"10.1.0.0/16","protocol":"tcp","ports":"22"},"place":"last"}},{"number":4,"at":"2027-01-06T16:21:33.282Z","by":"olga","event":{"kind":"applied","version":1},"proposal":"0664691db90b90e29fbb2e35a4c1857c","revision":1,"change":{"kind":"add","rule":{"id":"0664691db90b90e29fbb2e35a4c1857c","action":"allow","source":"192.0.2.0/24","destination":"10.1.0.0/16","protocol":"tcp","ports":"22"},"place":"last"}},{"number":5,"at":"2027-01-06T16:21:33.284Z","by":"eve","event":{"kind":"proposed","reason":"why"},"proposal":"0664691db932a09ffc789ce57e9602e2","revision":1,"change":{"kind":"add","rule":{"id":"0664691db932a09ffc789ce57e9602e2","action":"allow","source":"192.0.2.0/24","destination":"10.1.0.1","protocol":"tcp","ports":"22"},"place":"last"}},{"number":6,"at":"2027-01-06T16:21:33.284Z","by":"eve","event":{"kind":"rejected","rejection":{"code":"shadowed","count":1,"shadows":[{"rule":"0664691db932a09ffc789ce57e9602e2","caught_by":["0664691db90b90e29fbb2e35a4c1857c"]}]}},"proposal":"0664691db932a09ffc789ce57e9602e2","revision":1,"change":{"kind":"add","rule":{"id":"0664691db932a09ffc789ce57e9602e2","action":"allow","source":"192.0.2.0/24","destination":"10.1.0.1","protocol":"tcp","ports":"22"},"place":"last"}},{"number":7,"at":"2027-01-06T16:21:33.286Z","by":"eve","event":{"kind":"proposed","reason":"why"},"proposal":"0664691db93a704f94d1c33682beaccb","revision":1,"change":{"kind":"remove","rule":{"id":"0664691db90b90e29fbb2e35a4c1857c","action":"allow","source":"192.0.2.0/24","destination":"10.1.0.0/16","protocol":"tcp","ports":"22"}}},{"number":8,"at":"2027-01-06T16:21:33.294Z","by":"olga","event":{"kind":"declined","reason":"no"},"proposal":"0664691db93a704f94d1c33682beaccb","revision":1,"change":{"kind":"remove","rule":{"id":"0664691db90b90e29fbb2e35a4c1857c","action":"allow","source":"192.0.2.0/24","destination":"10.1.0.0/16","protocol":"tcp","ports":"22"}}},{"number":9,"at":"2027-01-06T16:21:33.296Z","by":"eve","event":{"kind":"proposed","reason":"why"},"proposal":"0664691db9618039b6815f922ed35dad","revision":1,"change":{"kind":"move","rule":{"id":"0664691db90b90e29fbb2e35a4c1857c","action":"allow","source":"192.0.2.0/24","destination":"10.1.0.0/16","protocol":"tcp","ports":"22"},"place":"first"}},{"number":10,"at":"2027-01-06T16:21:33.300Z","by":"eve","event":{"kind":"withdrawn"},"proposal":"0664691db9618039b6815f922ed35dad","revision":1,"change":{"kind":"move","rule":{"id":"0664691db90b90e29fbb2e35a4c1857c","action":"allow","source":"192.0.2.0/24","destination":"10.1.0.0/16","protocol":"tcp","ports":"22"},"place":"first"}},{"number":11,"at":"2027-01-06T16:21:33.302Z","by":"eve","event":{"kind":"proposed","reason":"why"},"proposal":"0664691db978f007ae0edd42443f46bf","revision":1,"change":{"kind":"add","rule":{"id":"0664691db978f007ae0edd42443f46bf","action":"allow","source":"10.1.0.0/16","destination":"10.2.0.1","protocol":"tcp","ports":"443"},"place":{"before":"0664691db90b90e29fbb2e35a4c1857c"}}},{"number":12,"at":"2027-01-06T16:21:33.308Z","by":"olga","event":{"kind":"approved","zones":["office"],"version":1},"proposal":"0664691db978f007ae0edd42443f46bf","revision":1,"change":{"kind":"add","rule":{"id":"0664691db978f007ae0edd42443f46bf","action":"allow","source":"10.1.0.0/16","destination":"10.2.0.1","protocol":"tcp","ports":"443"},"place":{"before":"0664691db90b90e29fbb2e35a4c1857c"}}}],"next":null}
