// The words that fill the previews. The prose is from Saadi's Golestan, of 1258.
import ../rules/reading { Script }

pub data Phrase { english: Text, persian: Text }

pub fn Phrase.written_in(self, script: Script) -> Str {
  if script == :persian { @persian } else { @english }
}

pub const prose = [
  Phrase {
    english: "I had never complained of the turning of the times, nor frowned at the wheeling of the sky, except once, when my feet were bare and I had nothing to buy shoes with. I came into the great mosque of Kufa with a heavy heart, and saw a man who had no feet. I gave thanks for what I had been given, and bore my want of shoes with patience.",
    persian: "هرگز از دور زمان ننالیده بودم و روی از گردش آسمان درهم نکشیده، مگر وقتی که پایم برهنه مانده بود و استطاعت پای‌پوشی نداشتم. به جامع کوفه درآمدم دلتنگ، یکی را دیدم که پای نداشت. سپاس نعمت حق به جای آوردم و بر بی‌کفشی صبر کردم.",
  },
  Phrase {
    english: "Ten dervishes can sleep on one rug, but two kings cannot fit in one country. Two people took pains for nothing and labored in vain: the one who stored up and did not eat, and the one who learned and did not act.",
    persian: "ده درویش در گلیمی بخسبند و دو پادشاه در اقلیمی نگنجند. دو کس رنج بیهوده بردند و سعی بی‌فایده کردند: یکی آن که اندوخت و نخورد، و دیگر آن که آموخت و نکرد.",
  },
  Phrase {
    english: "Musk is known by its own scent, and not by what the perfumer says of it. The wise are like the perfumer’s tray, silent and full of art, and the foolish are like the soldier’s drum, loud and empty inside.",
    persian: "مشک آن است که خود ببوید، نه آن که عطار بگوید. دانا چو طبله عطار است، خاموش و هنرنمای، و نادان چو طبل غازی، بلندآواز و میان‌تهی.",
  },
  Phrase {
    english: "They asked Luqman, “From whom did you learn your manners?” He said, “From those who had none. Whatever they did that seemed ugly to me, I kept from doing myself.”",
    persian: "لقمان را گفتند: «ادب از که آموختی؟» گفت: «از بی‌ادبان؛ هر چه از ایشان در نظرم ناپسند آمد، از فعل آن پرهیز کردم.»",
  },
]

pub const files = [
  Phrase { english: "Preface", persian: "دیباچه" },
  Phrase { english: "1. The ways of kings", persian: "۱. در سیرت پادشاهان" },
  Phrase { english: "2. On dervishes", persian: "۲. در اخلاق درویشان" },
  Phrase { english: "3. On contentment", persian: "۳. در فضیلت قناعت" },
  Phrase { english: "4. On silence", persian: "۴. در فواید خاموشی" },
  Phrase { english: "5. Love and youth", persian: "۵. در عشق و جوانی" },
  Phrase { english: "6. On old age", persian: "۶. در ضعف و پیری" },
  Phrase { english: "7. On education", persian: "۷. در تأثیر تربیت" },
  Phrase { english: "8. On good company", persian: "۸. در آداب صحبت" },
]

pub const glossary = [
  Phrase { english: "rug", persian: "گلیم" },
  Phrase { english: "country", persian: "اقلیم" },
  Phrase { english: "heavy-hearted", persian: "دلتنگ" },
  Phrase { english: "patience", persian: "صبر" },
  Phrase { english: "musk", persian: "مشک" },
  Phrase { english: "perfumer", persian: "عطار" },
  Phrase { english: "drum", persian: "طبل" },
  Phrase { english: "manners", persian: "ادب" },
  Phrase { english: "contentment", persian: "قناعت" },
]

pub const notes = [
  Phrase {
    english: "“Rug” and “country” rhyme in the Persian. Can the English keep that?",
    persian: "«گلیم» و «اقلیم» هم‌قافیه‌اند. می‌شود این را در انگلیسی نگه داشت؟",
  },
  Phrase { english: "Add a footnote about Luqman.", persian: "درباره لقمان پانویسی اضافه شود." },
  Phrase {
    english: "Send the third chapter to the editor.",
    persian: "باب سوم برای ویراستار فرستاده شود.",
  },
]
