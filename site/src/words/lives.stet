// What the sellers say. Each purchase tells a confidence, or small talk once those have all been
// told.
import ../rules/cast { Good, Seller }

const noi: List<Text> = [
  "“Forty years I’ve sold limes, and never once given wrong change. My mother left me this boat and that habit. My sister got the tree.”",
  "“A mango tree, by the old landing. She sold the land from under it. The night before the saws came, I rowed over and stole a cutting.”",
  "“Yes, Daeng. That one, with the earrings. Nineteen years without a word, and every night she buys my limes with the biggest coin she owns.”",
  "“The cutting fruited this year. They taste just as they did. I keep thinking that there’s one other person alive who would know that.”",
  "“The hospital never sent a bill for Mother, you know. I always took it for a clerk’s mistake.” She counts the same coin twice.",
  "“The land was sold that same spring.” She watches the pink awning for a long while. “Oh, the stupid, stupid woman. She could have said.”",
]

const daeng: List<Text> = [
  "“You have taste. Some people sell fruit as though it were a punishment.” She says it loudly, in the direction of the limes.",
  "“I don’t even like limes. I have eleven jars of them, salted. But she has to look at me while she counts out the change.”",
  "“These? Glass, darling. The real ones went the same year as the orchard. One keeps the ears.”",
  "“Our mother was ill for a long time, and it wasn’t cheap. Somebody had to be the one who sold things.”",
  "“Tell her? She did the nursing. Three years of nights. Let her have been the good one. I can afford it.”",
  "“She used to do my hair, on the way to school, standing up in the boat.” She pats it. “It has never been right since.”",
]

const heng: List<Text> = [
  "“This broth has been on the fire for thirty-one years. My wife started it. I only add water and try not to get in its way.”",
  "“She never wrote anything down. A pinch, she said. But she had very small fingers, so I’ve had to do some mathematics.”",
  "“In the great flood I had two hands. One took the pot, and one took her photograph. I hear that the furniture reached the sea.”",
  "“It’s short of something. I think it’s lime. It isn’t lime. But I go on buying limes, because then it might be.”",
  "“The coffee boy does his sums by my stove. I make too much, and he helps me out. Every night I make too much. Careless.”",
  "“Last week I let him salt it.” He holds up a finger and thumb, very close together. “Small fingers. I had to go and sit down.”",
]

const somchai: List<Text> = [
  "“A pomelo is mostly rind. You have to be patient, to get to what it means.” Behind him, under a tarpaulin, are some hundreds of unlit candles.",
  "“Small coins? Never keep them. If I had the right money, we’d be even. And when two people are even, what is there to row over for?”",
  "“I have a speech. I’ve had it for six years. I get as far as ‘Mali,’ and she says ‘Yes?’ and I say, ‘One candle, please.’”",
]

const mali: List<Text> = [
  "“Every lantern has a word painted inside, which shows when it’s lit. It’s the same word in all of them. But he only ever buys candles.”",
  "“I write down all that I owe him.” The book is very thick. Beside each sum she has noted the weather, and what he was wearing.",
  "“Each evening I give my small coins to the temple. The monks think I’m devout. I just can’t risk having change.”",
  "“I was married once, to a man who made speeches. It’s left me with a great weakness for people who can’t finish a sentence.”",
  "“The year my workshop burned, he bought nine candles a night. He said that he’d taken up reading.”",
  "“If somebody were to sell him a lantern, I couldn’t stop them. It’s a free market.” She is holding your sleeve rather tightly.",
]

const lek: List<Text> = [
  "“I’m the manager. Mom’s the owner, but she’s working in the city until New Year.” He is eleven, and is sitting on his homework.",
  "“I’m saving for the night bus. I had the whole fare once, but then I worked out that I’d also need the fare back.”",
  "“Old Heng can’t judge portions at all, it’s sad. I eat the extra so that he won’t feel bad. Don’t tell him.”",
]

pub fn confidences(seller: Seller) -> List<Text> {
  match seller {
    :noi => noi
    :daeng => daeng
    :heng => heng
    :somchai => somchai
    :mali => mali
    :lek => lek
  }
}

// `told` is how many lines she has told before this one.
pub fn on_selling(seller: Seller, told: Int) -> Text {
  life = confidences(seller)
  if told < life.size { return life[told] }
  chatter = small_talk(seller)
  chatter[(told - life.size) % chatter.size]
}

fn small_talk(seller: Seller) -> List<Text> {
  match seller {
    :noi => [
      "“Roll a lime before you cut it. Most things give more if they’ve been leaned on a little.”",
      "“You again. I’ve told you everything that I know, and some things that I didn’t.” She counts your coins anyway.",
      "“Is she wearing a coat? Don’t look. Just tell me whether she’s wearing a coat.”",
    ]
    :daeng => [
      "“Rain is very good for the complexion, darling. I expect to be twenty by morning.”",
      "“I’ve said far too much to you. Kindly go back to thinking me shallow.”",
      "“Stand a little to the left. No, my left. I like to keep an eye on the competition.”",
    ]
    :heng => [
      "“Eat it while it’s hot. It has waited thirty-one years, and it doesn’t like to wait any more.”",
      "“On wet nights I leave the lid off. It saves me adding the water.”",
      "He tastes the broth, thinks, and tells the photograph, “Yes, I know.”",
    ]
    :somchai => [
      "“That’s a good one. I’ve been talking to it all evening, for practice.”",
      "“Fine weather,” he says, with rain running off his hat. He is looking at the lanterns.",
      "“You don’t need any candles, I suppose? No. No, I couldn’t really part with them.”",
    ]
    :mali => [
      "“Keep it out of the wet. Paper forgives nearly anything else.”",
      "“Would you call this a drizzle or a shower? It’s for the accounts.”",
      "“There’s glue in my hair, isn’t there? Since when? Since before he came by?”",
    ]
    :lek => [
      "“You’re a regular now. That’s the same price, but I nod.” He nods.",
      "“What’s seven eights? It’s not homework. It’s a business matter.”",
      "“I don’t drink it myself. I tried it once, and rearranged the whole boat.”",
    ]
  }
}

// Grandmother writes these herself, once a seller's favor has been done.
pub table last_page(seller: Seller) -> Str {
  :noi     => "Noi kept the pineapple three days, and then rowed it back to complain. It had been cut toward the thumb, she said, and she took the knife away to show how. There was a hospital receipt to discuss, too. They got to it by morning. Daeng’s hair has been right ever since."
  :daeng   => "Daeng planted the stone in one of the eleven jars. It stands at her prow, four leaves high, and she tells customers that it’s an orchard. She still pays for limes with her biggest coin, but now she stays while it’s counted, and sometimes for some hours after."
  :heng    => "By candlelight Heng saw what he had missed for years: there’s writing on the back of the photograph. The flood left one line of it. It says, “Serve to company.” He has put a second stool by the stove. The broth, I’m told, is no longer short of anything."
  :somchai => "Somchai looked at his name until the candle burned down, and then lit another. He has plenty. On the ninth night he gave the speech, all six years of it, and it came to four words. I won’t write them here. She had put them down in her accounts long ago, as owing."
  :mali    => "Mali peeled the pomelo in one piece, which took until dawn, and dried the rind, and put a light in it. It’s the only lantern of hers with no word inside. She says that she has taken to saying it aloud instead, and that he answers to it."
  :lek     => "Lek finished his sum, and took it to Old Heng, who said that it was wrong and he’d better stay to supper and go over it. At New Year the night bus came in, and his mother got off. The manager showed her the books, which balanced. Then he was eleven for a while."
}

pub table on_buying(good: Good) -> Str {
  :limes     => "He squeezes one into the pot, tastes, and shuts his eyes. “Closer,” he says."
  :mango     => "She bites it to find fault, and stops. “This is Mother’s tree,” she says. “That’s impossible. This is Mother’s tree.”"
  :rambutans => "“For the staff,” he says gravely, and eats them."
  :pineapple => "“Hers, is it? I only want to see how bad they’ve got.” She turns it over. “She’s still cutting toward her thumb. She’ll hurt herself.”"
  :dumplings => "“I’ve dined already, of course.” They are gone before you have put the money away."
  :noodles   => "“So this is what they cost.” He frowns across at Old Heng, and starts a long sum on the back of his hand."
  :pomelo    => "She holds it in her lap like a cat. “Did he say anything? No. No, he wouldn’t. How did he not say it?”"
  :candle    => "He stands it before a water-stained photograph, and turns her a little, so that she can see the pot."
  :lantern   => "He lights it with one of his many candles. A word comes up through the paper, in her brushwork. It’s SOMCHAI. He takes off his hat."
  :coffee    => "“That child makes it stronger every week.” She warms her hands on it, and looks almost comfortable."
}

pub table on_breaking(seller: Seller) -> Str {
  :noi     => "“Small coins! How thoughtful.” She pats the tin. You have a feeling that she has seen this done better."
  :daeng   => "“If you must. I only keep the large ones to annoy somebody.”"
  :heng    => "“Good. I like to give Noi the exact money. It’s the only thing that makes her smile.”"
  :somchai => "He is too polite to refuse. He looks at the smaller coins as if they were bad news from a doctor."
  :mali    => "“How kind,” she says, in the voice of someone who has been handed a live eel."
  :lek     => "“There’s normally a fee,” he says, “but you look as if you’re having a hard night.”"
}

pub table about_the_coin(seller: Seller) -> Str {
  :noi     => "“Your grandmother’s? Then you know it can’t be sold or given, or the luck runs out through the hole. It goes as correct change, or it stays.”"
  :daeng   => "“I pay Noi with my largest coin. If it’s too large, she waves me off. Break it for me, darling, and I’ll empty her tin for you.”"
  :heng    => "“Plain 2s go first, so drain those. Or drain the 1s. With a 1, six is 5 and 1. Without, it’s three 2s. That’s cookery.”"
  :somchai => "“Your grandmother once looked at me through that hole and said, ‘Get on with it.’ I’ve often wondered what she meant.”"
  :mali    => "“Don’t take it in a long toss with two bigger coins. The smallest falls short, and this canal has never given anything back.”"
  :lek     => "“Business advice? Buy with your small coins, and sell for a big one. Big ones are what pull change. That’s free, this once.”"
}

// These go by how Somchai's courtship stands.
pub table about_the_candles(seller: Seller, has_lantern: Bool, has_lost_excuse: Bool) -> Str {
  :noi     | false | false => "“Six years of wrong change. It gives me a rash. But put small coins in either tin and it’s over, and I find I’d mind.”"
  :daeng   | false | false => "“It’s the only theater we have. Take away his excuse and he’ll bolt, unless he has been given a better one first.”"
  :heng    | false | false => "“A debt is a kind of rope. Some people can’t say ‘stay,’ so they say ‘owe me.’”"
  :somchai | false | false => "“I use a lot of candles. It’s dark, at night. She never has change, so I have to keep going back. It’s a great nuisance.” He is radiant."
  :mali    | false | false => "“I don’t know what he does with them. His boat has never once been lit by one. What that man needs is a lantern.”"
  :lek     | false | false => "“Easy. Sell him one of her lanterns, and fix his change too, so he can’t hide behind it. I’d do it, but I have school.”"
  :noi     | true  | false => "“A lantern at his prow, and still the wrong change. It gives me a rash. But the night he pays just the price it’s over, and I find I’d mind.”"
  :daeng   | true  | false => "“A lantern! At last, a second act. He has been handed a better excuse, darling, and he’s still clinging to the old one.”"
  :heng    | true  | false => "“He has her lantern now, and he still won’t let go of the debt. A man likes two ropes, in this weather.”"
  :somchai | true  | false => "“I have a lantern now, with my name in it. It takes candles, of course, and she never has change. So there’s no end in sight.” He is radiant."
  :mali    | true  | false => "“He has one of my lanterns. He has lit it, so he has read it. And still he overpays for candles.” She glues her sleeve to the counter."
  :lek     | true  | false => "“He’s got the lantern, so that’s half the job. That leaves his change. He’ll hide behind it until he’s paid what a candle costs, and no more.”"
  :noi     | false | true  => "“Correct change, after six years. My rash has quite cleared up. I find that I miss it.”"
  :daeng   | false | true  => "“They’ve closed the only theater we had. He paid just the price, darling, and bolted. It would take a better excuse to bring him back.”"
  :heng    | false | true  => "“He paid what it cost, and that was the end of the rope. Now one of them will have to learn to say ‘stay.’”"
  :somchai | false | true  => "“My change came out right. We’re even, so there’s no need to row over again. It’s a great convenience.” The rain drips off his hat."
  :mali    | false | true  => "“He paid just the price, and I had nothing to write down. All those candles, and nothing to put them in. What that man needs is a lantern.”"
  :lek     | false | true  => "“His change is fixed, so he’s got nothing to hide behind. Now sell him one of her lanterns. I’d do it, but I have school.”"
  :noi     | true  | true  => "“Correct change, and a lantern lit. I have nothing left to disapprove of. I shall have to find something.”"
  :daeng   | true  | true  => "“The old excuse gone, and a lantern in its place. This is the last act, darling. Do sit down, you’re in my light.”"
  :heng    | true  | true  => "“They’re even, and he has her lantern to steer by. I don’t think they’ll be needing the rope.”"
  :somchai | true  | true  => "“My change came out right, so I’ve no reason to row over. But I have this lantern, with my name in it.” He clears his throat. “I may go without a reason.”"
  :mali    | true  | true  => "“We’re even, and he has my lantern, and he can read.” She shuts her account book. “So now I suppose we’ll see.”"
  :lek     | true  | true  => "“Lantern sold, change fixed. That’s the whole job. I’d have charged for it.”"
}
