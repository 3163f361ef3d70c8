girl | Abigail, Abigayle | Hebrew | my father is joy
girl | Ada | Germanic | noble
girl | Adeline, Adaline | French | noble
girl | Agnes | Greek | pure
girl | Aisha, Ayesha, Aysha | Arabic | alive
girl | Alba | Spanish | dawn
girl | Alice, Alys | Germanic | noble
girl | Alma | Spanish | soul
girl | Amara | Igbo | grace
girl | Amelia | Germanic | work
girl | Amira, Ameera | Arabic | princess
girl | Anna, Ana | Hebrew | grace
girl | Annabel, Annabelle | Scottish | lovable
girl | Anne, Ann | Hebrew | grace
girl | Anya, Anja | Russian | grace
girl | Aria, Arya | Italian | a melody
girl | Astrid | Norse | divinely beautiful
girl | Audrey | English | noble strength
girl | Aurora | Latin | dawn
girl | Autumn | English | the season of harvest
girl | Ava | English | perhaps a form of Eve
girl | Beatrice | Italian | she who brings happiness
girl | Bianca | Italian | white
girl | Bonnie | Scots | pretty
girl | Bridget, Brigid | Irish | the exalted one
girl | Brooke, Brook | English | a small stream
girl | Caitlin, Kaitlyn, Katelyn | Irish | a form of Catherine
girl | Camille | French | an attendant at a ceremony
girl | Cara, Kara | Italian | beloved
girl | Carmen | Spanish | song
girl | Caroline | French | free
girl | Carys, Cerys | Welsh | love
girl | Catherine, Katherine, Kathryn | Greek | pure
girl | Cecilia | Latin | the patron saint of music
girl | Celeste | Latin | heavenly
girl | Charlotte | French | free
girl | Chloe, Khloe | Greek | a green shoot
girl | Claire, Clare, Clair | French | bright
girl | Clara, Klara | Latin | bright
girl | Clementine | French | merciful
girl | Cleo, Clio | Greek | glory
girl | Cora, Kora | Greek | maiden
girl | Daisy, Daisie | English | the day's eye
girl | Daphne, Dafne | Greek | laurel
girl | Delilah | Hebrew | delicate
girl | Diana | Latin | divine
girl | Dorothy | Greek | gift of God
girl | Edith | English | prosperous in battle
girl | Eleanor, Elinor | French | made famous by a queen from Aquitaine
girl | Elena | Greek | shining light
girl | Elise, Elyse | French | a form of Elizabeth
girl | Eliza | English | a form of Elizabeth
girl | Elizabeth, Elisabeth | Hebrew | my God is an oath
girl | Ella | English | a short form of Eleanor
girl | Elodie | French | foreign riches
girl | Eloise | French | healthy
girl | Emily, Emilie | Latin | rival
girl | Emma | Germanic | whole
girl | Esther, Ester | Persian | star
girl | Eve | Hebrew | life
girl | Evelyn | English | from the old name Aveline
girl | Farah | Arabic | joy
girl | Fatima | Arabic | a daughter of the Prophet
girl | Felicity | Latin | happiness
girl | Fern | English | the woodland plant
girl | Fiona | Scottish | fair
girl | Flora | Latin | flower
girl | Florence | Latin | flourishing
girl | Freya, Freja | Norse | lady
girl | Gemma, Jemma | Italian | a gem
girl | Genevieve | French | the patron saint of Paris
girl | Georgia | Greek | farmer
girl | Grace | Latin | grace
girl | Greta | German | pearl
girl | Gwen | Welsh | blessed
girl | Hailey, Hayley, Haley | English | hay meadow
girl | Hannah, Hana | Hebrew | grace
girl | Harriet | English | ruler of the home
girl | Hazel | English | the hazel tree
girl | Heidi | German | noble
girl | Helen | Greek | shining light
girl | Holly, Hollie | English | the holly tree
girl | Hope | English | hope
girl | Ida | Germanic | industrious
girl | Imani | Swahili | faith
girl | Imogen | English | a princess in Shakespeare
girl | Inés, Inez | Spanish | pure
girl | Ingrid | Norse | beautiful
girl | Iris | Greek | rainbow
girl | Isabel, Isabelle, Isobel | Spanish | a form of Elizabeth
girl | Isla | Scottish | after the island of Islay
girl | Ivy | English | the climbing plant
girl | Jade | English | the green stone
girl | Jane, Jayne | English | God is gracious
girl | Jasmine, Jasmin, Jazmin | Persian | the jasmine flower
girl | Josephine | French | God will add
girl | Julia, Giulia | Latin | youthful
girl | Juliet, Juliette | French | little Julia
girl | June | English | the month of Juno
girl | Juniper | English | the evergreen shrub
girl | Keira, Kiera, Kira | Irish | dark-haired
girl | Laura | Latin | laurel
girl | Layla, Leila, Laila | Arabic | night
girl | Leah, Lea, Lia | Hebrew | a matriarch in Genesis
girl | Lila, Lyla | Sanskrit | play
girl | Lily, Lillie | English | the lily flower
girl | Lola | Spanish | a short form of Dolores
girl | Louisa, Luisa | Germanic | famous in battle
girl | Lucy, Lucie | Latin | light
girl | Luna | Latin | moon
girl | Lydia, Lidia | Greek | from the land of Lydia
girl | Mabel | Latin | lovable
girl | Madeleine, Madeline, Madelyn | French | from Magdala
girl | Maeve | Irish | she who intoxicates
girl | Maisie, Maisy | Scottish | pearl
girl | Margaret | Greek | pearl
girl | Margo, Margot, Margaux | French | pearl
girl | Maria | Latin | a form of Mary
girl | Martha | Aramaic | lady
girl | Matilda, Mathilda | Germanic | mighty in battle
girl | Maya, Maia | Greek | the eldest of the Pleiades
girl | Megan, Meghan | Welsh | pearl
girl | Mia | Scandinavian | a short form of Maria
girl | Mila | Slavic | dear
girl | Miley | English | from the nickname Smiley
girl | Millie, Milly | English | gentle strength
girl | Miriam | Hebrew | the sister of Moses
girl | Molly, Mollie | English | a pet form of Mary
girl | Nadia, Nadya | Slavic | hope
girl | Naomi | Hebrew | pleasantness
girl | Natalie, Nathalie | French | born at Christmas
girl | Nell | English | a pet form of Eleanor
girl | Neve, Niamh | Irish | radiant
girl | Nia | Swahili | purpose
girl | Nina | Italian | a short form of Antonina
girl | Nora, Norah | Irish | honor
girl | Olive | English | the olive tree
girl | Olivia | Latin | olive
girl | Opal | Sanskrit | a jewel
girl | Orla | Irish | golden princess
girl | Paloma | Spanish | dove
girl | Pearl | English | the gem of the sea
girl | Penelope | Greek | the patient weaver of the Odyssey
girl | Phoebe | Greek | radiant
girl | Poppy | English | the red flower
girl | Priya | Sanskrit | beloved
girl | Rachel, Rachael | Hebrew | ewe
girl | Ramona | Spanish | wise protector
girl | Rebecca, Rebekah | Hebrew | to join
girl | Rosalie | French | rose
girl | Rose | English | the rose
girl | Ruby | English | the red gem
girl | Ruth | Hebrew | friend
girl | Sadie | English | a pet form of Sarah
girl | Sakura | Japanese | cherry blossom
girl | Sarah, Sara | Hebrew | princess
girl | Scarlett, Scarlet | English | bright red
girl | Sienna, Siena | Italian | after the Tuscan city
girl | Sophia, Sofia | Greek | wisdom
girl | Sophie, Sofie | French | wisdom
girl | Stella | Latin | star
girl | Sylvie | French | of the forest
girl | Talia, Tahlia | Hebrew | dew from God
girl | Tessa | English | a short form of Theresa
girl | Thea | Greek | goddess
girl | Uma | Sanskrit | a name of the goddess Parvati
girl | Valentina | Latin | strong and healthy
girl | Vera | Russian | faith
girl | Victoria, Viktoria | Latin | victory
girl | Violet | English | the purple flower
girl | Vivian, Vivienne, Vivien | Latin | alive
girl | Willa | Germanic | resolute
girl | Willow | English | the willow tree
girl | Yasmin, Yasmine | Persian | the jasmine flower
girl | Zara, Zahra | Arabic | blossom
girl | Zoe, Zoë, Zoey | Greek | life
girl | Zuri | Swahili | beautiful
boy | Aaron, Aron | Hebrew | the brother of Moses
boy | Abel | Hebrew | breath
boy | Adam | Hebrew | of the earth
boy | Adrian, Adrien | Latin | from Hadria
boy | Aidan, Aiden, Ayden | Irish | little fire
boy | Albert | Germanic | noble and bright
boy | Alexander, Aleksander | Greek | defender of the people
boy | Alfie | English | elf counsel
boy | Ali | Arabic | exalted
boy | Amir, Ameer | Arabic | prince
boy | Andrew | Greek | manly
boy | Anthony, Antony | Latin | a Roman family name
boy | Archie | Scottish | truly bold
boy | Arjun | Sanskrit | bright
boy | Arlo | English | a hill in The Faerie Queene
boy | Arthur | Celtic | the legendary king
boy | Asher | Hebrew | happy
boy | August | Latin | venerable
boy | Axel, Aksel | Scandinavian | father of peace
boy | Benjamin | Hebrew | son of the right hand
boy | Bennett | English | blessed
boy | Brian, Bryan | Irish | noble
boy | Bruno | Germanic | brown
boy | Caleb, Kaleb | Hebrew | wholehearted
boy | Callum, Calum | Scottish | dove
boy | Casper, Kasper, Caspar | Persian | treasurer
boy | Charles | Germanic | free man
boy | Christopher, Kristofer | Greek | bearer of Christ
boy | Cole | English | coal black
boy | Connor, Conor | Irish | lover of hounds
boy | Cyrus | Persian | the great king of Persia
boy | Daniel | Hebrew | God is my judge
boy | David | Hebrew | beloved
boy | Declan | Irish | an early Irish saint
boy | Desmond | Irish | from south Munster
boy | Diego | Spanish | perhaps short for Santiago
boy | Dominic, Dominik | Latin | of the Lord
boy | Edward | English | wealthy guardian
boy | Eli | Hebrew | ascent
boy | Elias | Greek | a form of Elijah
boy | Elijah | Hebrew | my God is the Lord
boy | Elliot, Elliott, Eliot | English | a form of Elias
boy | Emil, Emile | Latin | rival
boy | Emmett | English | whole
boy | Enzo | Italian | a short form of Lorenzo
boy | Eric, Erik | Norse | ever the ruler
boy | Ethan | Hebrew | enduring
boy | Evan | Welsh | God is gracious
boy | Ezra | Hebrew | help
boy | Felix | Latin | lucky
boy | Finn, Fionn | Irish | fair
boy | Frederick, Frederic | Germanic | peaceful ruler
boy | Gabriel | Hebrew | God is my strength
boy | George | Greek | farmer
boy | Gideon | Hebrew | one who hews
boy | Graham, Graeme | Scottish | gravelly homestead
boy | Harry | English | ruler of the home
boy | Harvey | Breton | worthy in battle
boy | Hassan, Hasan | Arabic | handsome
boy | Henry, Henri | Germanic | ruler of the home
boy | Hugo | Germanic | mind and spirit
boy | Ian, Iain | Scottish | God is gracious
boy | Ibrahim | Arabic | father of many
boy | Idris | Welsh | ardent lord
boy | Isaac, Isak | Hebrew | he will laugh
boy | Ivan | Slavic | God is gracious
boy | Jack | English | a pet form of John
boy | Jackson, Jaxon | English | son of Jack
boy | Jacob, Jakob | Hebrew | holder of the heel
boy | James | English | a form of Jacob
boy | Jasper | Persian | treasurer
boy | Joel | Hebrew | the Lord is God
boy | John, Jon | Hebrew | God is gracious
boy | Jonah | Hebrew | dove
boy | Joseph, Josef | Hebrew | God will add
boy | Joshua | Hebrew | the Lord is salvation
boy | Jude | Hebrew | praised
boy | Julian, Julien | Latin | youthful
boy | Kenji | Japanese | healthy second son
boy | Kieran, Ciarán | Irish | little dark one
boy | Kofi | Akan | born on a Friday
boy | Lawrence, Laurence | Latin | from Laurentum
boy | Leo | Latin | lion
boy | Leon | Greek | lion
boy | Levi | Hebrew | joined
boy | Lewis, Louis | Germanic | famous in battle
boy | Liam | Irish | resolute protector
boy | Luca, Luka | Italian | from Lucania
boy | Lucas, Lukas | Latin | from Lucania
boy | Magnus | Latin | great
boy | Malcolm | Scottish | follower of Saint Columba
boy | Marcus, Markus | Latin | of Mars
boy | Mateo, Matteo | Spanish | gift of God
boy | Matthew, Mathew | Hebrew | gift of God
boy | Max | Latin | the greatest
boy | Michael | Hebrew | who is like God?
boy | Miles, Myles | English | perhaps a soldier
boy | Milo, Mylo | Germanic | an old form of Miles
boy | Muhammad, Mohammed, Mohamed | Arabic | praiseworthy
boy | Nathan | Hebrew | he gave
boy | Nicholas, Nicolas | Greek | victory of the people
boy | Nico, Niko | Italian | victory of the people
boy | Noah | Hebrew | rest
boy | Oliver | French | olive tree
boy | Omar, Umar | Arabic | flourishing
boy | Oscar, Oskar | Irish | friend of deer
boy | Otis | English | wealth
boy | Otto | Germanic | wealth
boy | Owen | Welsh | well born
boy | Patrick | Latin | nobleman
boy | Paul | Latin | small
boy | Peter | Greek | rock
boy | Philip, Phillip, Filip | Greek | friend of horses
boy | Rafael, Raphael | Hebrew | God heals
boy | Ravi | Sanskrit | sun
boy | Reuben, Ruben | Hebrew | behold, a son
boy | Rhys, Reece | Welsh | ardor
boy | Robert | Germanic | bright fame
boy | Rohan | Sanskrit | ascending
boy | Ronan | Irish | little seal
boy | Samuel | Hebrew | God has heard
boy | Santiago | Spanish | Saint James
boy | Sean, Shaun, Shawn | Irish | God is gracious
boy | Sebastian | Greek | venerable
boy | Silas | Latin | of the forest
boy | Simon | Hebrew | he has heard
boy | Soren, Søren | Danish | stern
boy | Stephen, Steven | Greek | crown
boy | Tariq, Tarek | Arabic | the morning star
boy | Theo | Greek | a short form of Theodore
boy | Theodore | Greek | gift of God
boy | Thomas, Tomas | Aramaic | twin
boy | Tobias | Hebrew | God is good
boy | Toby | English | God is good
boy | Tristan | Celtic | a knight of the Round Table
boy | Victor, Viktor | Latin | conqueror
boy | Vincent | Latin | conquering
boy | Walter | Germanic | ruler of the army
boy | Wesley | English | western meadow
boy | William | Germanic | resolute protector
boy | Wyatt | English | brave in battle
boy | Xavier | Basque | the new house
boy | Yusuf, Yousef | Arabic | a form of Joseph
boy | Zachary, Zackary | Hebrew | God remembers
boy | Zain, Zayn | Arabic | beauty
either | Alex | Greek | defender
either | Ari | Hebrew | lion
either | Ashley, Ashleigh | English | ash tree meadow
either | Aubrey | Germanic | elf ruler
either | Avery | English | elf counsel
either | Blair | Scottish | a plain
either | Blake | English | dark, or else pale
either | Cameron, Kameron | Scottish | a Highland clan
either | Casey, Kasey | Irish | watchful
either | Charlie, Charley | English | free
either | Dylan | Welsh | great tide
either | Eden | Hebrew | delight
either | Ellis | Welsh | kind
either | Emerson | English | child of Emery
either | Finley, Finlay | Scottish | fair warrior
either | Frankie | English | free
either | Harper | English | harp player
either | Jamie | Scottish | a pet form of James
either | Jesse, Jessie | Hebrew | gift
either | Jordan, Jordyn | Hebrew | flowing down
either | Kai | Hawaiian | sea
either | Kit | English | short for Christopher or Katherine
either | Logan | Scottish | little hollow
either | Marlow, Marlowe | English | land left by a lake
either | Micah | Hebrew | who is like God?
either | Morgan | Welsh | of the sea
either | Noa | Hebrew | motion
either | Noor, Nour, Nur | Arabic | light
either | Parker | English | keeper of the park
either | Phoenix | Greek | the bird that is born again
either | Quinn | Irish | descendant of Conn
either | Remy, Rémi | French | oarsman
either | Ren | Japanese | lotus
either | Riley, Rylee, Reilly | English | rye meadow
either | River | English | flowing water
either | Robin, Robyn | English | bright fame
either | Rory | Irish | red king
either | Rowan | Irish | little red one
either | Sage, Saige | English | wise
either | Sasha, Sacha | Russian | defender
either | Sky, Skye | English | the open sky
either | Sora | Japanese | sky
either | Sydney, Sidney | English | wide island
either | Taylor | English | a tailor
either | Wren | English | the small songbird
