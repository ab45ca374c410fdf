isin,ticker,shares
US00462K1060,NYSE:ACM,1001
US09771M2089,NASDAQ:BLT,250
US28617P1003,NYSE:IRS,700
GB00B4X7QT25,,12345
