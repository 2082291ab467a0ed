// The day's customers. Each keeps the seller's back turned for a time of their own.

pub table Customer | title: Str       | time: Duration | remark: Str {
  gossip           | "The gossip"     | 11s            | "Now, you didn't hear this from me, but..."
  tourist          | "A lost tourist" | 10s            | "Is this the cathedral? The map says it's the cathedral."
  granny           | "A grandmother"  | 10s            | "I have the exact change. One... two... no, a button."
  haggler          | "The haggler"    | 9s             | "For ONE banana? My cousin sells them for half that."
  poet             | "A poet"         | 9s             | "I've written you an ode. It has only forty verses."
  chef             | "A chef"         | 8s             | "But is it ripe emotionally?"
  child            | "A small child"  | 8s             | "Why are they bent? But why? But why?"
  suitor           | "Her admirer"    | 7s             | "I was wondering if, perhaps, some day... lovely weather."
  postman          | "The postman"    | 6s             | "Sign here. And here."
  jogger           | "A jogger"       | 5s             | "Can't stop!"
}
