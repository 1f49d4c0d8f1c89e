fund,shares
年金ファンド,1000
Topix Core,600
Small Cap,400
