{"team":"red","id":"1","place":"delta/ashford","period":"first-response","urgency":"urgent","items":{"blanket":40}}
{"team":"blue","id":"1","place":"delta/ashford","period":"first-response","urgency":"urgent","kits":{"family":25}}
{"team":"green","id":"1","place":"delta","period":"first-response","urgency":"routine","items":{"blanket":120}}
