{"booth":{"board":[["pin"],["right_deflector","pin"],["pin","pin","pin"],["pin","pin","pin","pin"]],"slots":["crown","lollipop","sticker","duck","bear"],"price":300,"cash":2584,"falling":[],"shelves":[23,16,1,6,0,4]},"phase":{"open":{"booth":{"board":[["pin"],["right_deflector","pin"],["pin","pin","pin"],["pin","pin","pin","pin"]],"slots":["crown","lollipop","sticker","duck","bear"],"price":300,"cash":3634,"falling":[{"ticket":85,"player":6,"sold_at":15},{"ticket":45,"player":8,"sold_at":17},{"ticket":209,"player":9,"sold_at":18}],"shelves":[22,16,6,6,0,3]},"line":[{"kind":"chaser","keenness":61,"ticket":166},{"kind":"follower","keenness":52,"ticket":200},{"kind":"chaser","keenness":81,"ticket":92},{"kind":"chaser","keenness":100,"ticket":64},{"kind":"chaser","keenness":75,"ticket":144},{"kind":"follower","keenness":69,"ticket":211},{"kind":"chaser","keenness":72,"ticket":85},{"kind":"chaser","keenness":6,"ticket":228},{"kind":"chaser","keenness":87,"ticket":45},{"kind":"reader","keenness":55,"ticket":209},{"kind":"chaser","keenness":35,"ticket":195},{"kind":"chaser","keenness":57,"ticket":152},{"kind":"chaser","keenness":64,"ticket":71},{"kind":"chaser","keenness":33,"ticket":152},{"kind":"chaser","keenness":15,"ticket":251},{"kind":"chaser","keenness":88,"ticket":8},{"kind":"follower","keenness":39,"ticket":144},{"kind":"reader","keenness":17,"ticket":147},{"kind":"chaser","keenness":74,"ticket":150},{"kind":"chaser","keenness":23,"ticket":210},{"kind":"chaser","keenness":56,"ticket":18},{"kind":"chaser","keenness":40,"ticket":65},{"kind":"chaser","keenness":80,"ticket":152},{"kind":"follower","keenness":78,"ticket":63},{"kind":"chaser","keenness":100,"ticket":65},{"kind":"follower","keenness":39,"ticket":218},{"kind":"follower","keenness":2,"ticket":2},{"kind":"follower","keenness":26,"ticket":141},{"kind":"chaser","keenness":16,"ticket":106},{"kind":"reader","keenness":35,"ticket":77},{"kind":"chaser","keenness":74,"ticket":217},{"kind":"reader","keenness":58,"ticket":61},{"kind":"chaser","keenness":43,"ticket":84},{"kind":"reader","keenness":7,"ticket":163},{"kind":"chaser","keenness":1,"ticket":243},{"kind":"chaser","keenness":78,"ticket":194},{"kind":"follower","keenness":99,"ticket":85},{"kind":"chaser","keenness":18,"ticket":79},{"kind":"chaser","keenness":49,"ticket":108},{"kind":"chaser","keenness":98,"ticket":102}],"served":10,"beat":18,"wins":[{"player":0,"slot":2,"prize":"sticker"},{"player":2,"slot":3,"prize":"duck"},{"player":3,"slot":4,"prize":"bear"},{"player":4,"slot":3,"prize":"duck"}],"parade":{"player":3,"prize":"bear","audience":38},"accounts":{"takings":2100,"prizes":2160,"runner":525,"packing":0},"emptied":["duck"],"appeal":{"reader":467,"chaser":451,"follower":500}}},"promise":{"profit":1000,"risk":25},"ledger":[{"venue":"village_green","promise":{"profit":1000,"risk":25},"accounts":{"takings":8700,"prizes":5115,"runner":0,"packing":66},"turns":29,"missed":3,"emptied":["bear"]}]}
