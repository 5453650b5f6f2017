äSíÁTÂv©Üµ7®ivú‰ÚêÈ^•H)äkÄ²µ7’ù4kä