// ## Text

expect text_of_html("<h1>Hi,\n  <b>A</b>nn</h1><p>1 &lt; 2&nbsp;&amp; 3<br>Bye</p> ")
  == "Hi, Ann\n1 < 2 & 3\nBye"

expect text_of_html("<table><tr><td>Tea<td>$2<tr><th>Total</th><td>$2</td></table>")
  == "Tea $2\nTotal $2"

expect text_of_html(`<title>T</title><style>p{}</style><script>"</b>"</script><!-- c -->Hi`) == "Hi"
expect text_of_html(`<svg><title/></svg>Hi<img alt="Logo"><img>there`) == "Hi Logo there"

expect unwrap_flowed("one \ntwo\n From \nme\n-- \nAnn\n", false) == "one two\nFrom me\n-- \nAnn\n"
expect unwrap_flowed("https://x/a \nb and  \nmore", true) == "https://x/ab and more"
expect unwrap_flowed("said \n> one \n> two\nyes", false) == "said \n> one \n> two\nyes"
