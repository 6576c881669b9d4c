.concrete { fill: #46444a; stroke: #14161b; stroke-width: 2 }
.tread { stroke: #8d8579; stroke-width: 5 }
.mortar { fill: none; stroke: #2c2b31; stroke-width: 2 }
.pits { stroke: #5c595e; stroke-width: 4; stroke-linecap: round }

.cables { stroke: #0a0c10; stroke-width: 3 }
.steel { fill: #3a86b8; stroke: #a9defa; stroke-width: 2 }
.rivets { fill: none; stroke: #cdeeff; stroke-width: 4.5; stroke-linecap: round; stroke-dasharray: 0 20 }
