{"booth":{"board":[["pin"],["pin","pin"],["pin","pin","pin"],["pin","pin","pin","pin"],["pin","pin","pin","pin","pin"]],"slots":["duck","crown","duck","crown","duck","crown"],"price":350,"cash":8149,"falling":[],"shelves":[0,0,9,11,0,0]},"phase":"morning","promise":{"profit":1000,"risk":25},"ledger":[{"venue":"village_green","promise":{"profit":1000,"risk":25},"accounts":{"takings":5525,"prizes":2025,"runner":0,"packing":183},"turns":17,"missed":0,"emptied":[]},{"venue":"school_fete","promise":{"profit":1000,"risk":25},"accounts":{"takings":3850,"prizes":1450,"runner":0,"packing":143},"turns":11,"missed":0,"emptied":[]}]}
