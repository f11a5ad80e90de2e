{"booth":{"board":[["pin"],["pin","pin"],["pin","pin","pin"],["pin","pin","pin","pin"],["pin","pin","pin","pin","pin"],["pin","pin","pin","pin","pin","pin"],["pin","pin","pin","pin","pin","pin","pin"],["pin","pin","pin","pin","pin","pin","pin","pin"],["pin","pin","pin","pin","pin","pin","pin","pin","pin"],["pin","pin","pin","pin","pin","pin","pin","pin","pin","pin"]],"slots":["duck","crown","bear","crown","duck","crown","duck","crown","duck","crown","duck"],"price":575,"cash":178565,"falling":[],"shelves":[0,0,32,40,0,12]},"phase":"morning","promise":{"profit":1000,"risk":25},"ledger":[{"venue":"village_green","promise":{"profit":1000,"risk":25},"accounts":{"takings":5525,"prizes":2025,"runner":0,"packing":183},"turns":17,"missed":0,"emptied":[]},{"venue":"school_fete","promise":{"profit":1000,"risk":25},"accounts":{"takings":3850,"prizes":1450,"runner":0,"packing":143},"turns":11,"missed":0,"emptied":[]},{"venue":"school_fete","promise":{"profit":1000,"risk":25},"accounts":{"takings":12600,"prizes":4825,"runner":0,"packing":191},"turns":36,"missed":0,"emptied":[]},{"venue":"school_fete","promise":{"profit":1000,"risk":25},"accounts":{"takings":17500,"prizes":14325,"runner":0,"packing":213},"turns":50,"missed":0,"emptied":[]},{"venue":"market_square","promise":{"profit":1000,"risk":25},"accounts":{"takings":5250,"prizes":1675,"runner":0,"packing":242},"turns":14,"missed":0,"emptied":[]},{"venue":"market_square","promise":{"profit":1000,"risk":25},"accounts":{"takings":17250,"prizes":8375,"runner":0,"packing":423},"turns":46,"missed":0,"emptied":[]},{"venue":"market_square","promise":{"profit":1000,"risk":25},"accounts":{"takings":12000,"prizes":4775,"runner":0,"packing":690},"turns":32,"missed":0,"emptied":[]},{"venue":"harbor_regatta","promise":{"profit":1000,"risk":25},"accounts":{"takings":16150,"prizes":5850,"runner":0,"packing":595},"turns":38,"missed":0,"emptied":[]},{"venue":"harbor_regatta","promise":{"profit":1000,"risk":25},"accounts":{"takings":24650,"prizes":8225,"runner":0,"packing":910},"turns":58,"missed":0,"emptied":[]},{"venue":"county_fair","promise":{"profit":1000,"risk":25},"accounts":{"takings":22800,"prizes":12500,"runner":0,"packing":330},"turns":48,"missed":0,"emptied":[]},{"venue":"county_fair","promise":{"profit":1000,"risk":25},"accounts":{"takings":28975,"prizes":12550,"runner":0,"packing":823},"turns":61,"missed":0,"emptied":[]},{"venue":"county_fair","promise":{"profit":1000,"risk":25},"accounts":{"takings":38000,"prizes":14225,"runner":0,"packing":1052},"turns":80,"missed":0,"emptied":[]},{"venue":"city_carnival","promise":{"profit":1000,"risk":25},"accounts":{"takings":17850,"prizes":5850,"runner":0,"packing":925},"turns":34,"missed":0,"emptied":[]},{"venue":"city_carnival","promise":{"profit":1000,"risk":25},"accounts":{"takings":49875,"prizes":13125,"runner":0,"packing":1300},"turns":95,"missed":0,"emptied":[]},{"venue":"grand_pier","promise":{"profit":1000,"risk":25},"accounts":{"takings":38525,"prizes":10950,"runner":0,"packing":846},"turns":67,"missed":0,"emptied":[]},{"venue":"grand_pier","promise":{"profit":1000,"risk":25},"accounts":{"takings":58075,"prizes":22275,"runner":0,"packing":1471},"turns":101,"missed":0,"emptied":[]},{"venue":"grand_pier","promise":{"profit":1000,"risk":25},"accounts":{"takings":66700,"prizes":27625,"runner":0,"packing":1258},"turns":116,"missed":0,"emptied":[]},{"venue":"grand_pier","promise":{"profit":1000,"risk":25},"accounts":{"takings":56350,"prizes":21175,"runner":0,"packing":1195},"turns":98,"missed":0,"emptied":[]},{"venue":"grand_pier","promise":{"profit":1000,"risk":25},"accounts":{"takings":87975,"prizes":34075,"runner":0,"packing":1720},"turns":153,"missed":0,"emptied":[]}]}
